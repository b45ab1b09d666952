.strips { padding-block: 12px 6px }
.strips, .strip {
  --past: repeating-linear-gradient(90deg, #6b778a 0 1px, #0d1016 1px 3px);
  --booked: repeating-linear-gradient(135deg, #ffc933 0 1.5px, #0d1016 1.5px 5px);
}
header { display: flex; flex-wrap: wrap; justify-content: space-between; align-items: baseline; gap: 0 12px; margin-bottom: 6px }
.key-due { --tone: linear-gradient(90deg, #ff8a5c 50%, #5aa9ff 0) }
.key-past { --tone: var(--past) }
.key-booked { --tone: var(--booked) }
.key-offered::before { border: 2px solid var(--screen) }
.chart-key .key-needed, .chart-key .key-needed::before { display: none }

.rows { display: grid; grid-template-columns: auto minmax(0, 1fr) auto auto; align-items: center; gap: 2px 8px }
.rows button { min-height: 24px; height: auto; padding: 0 8px; font-size: 0.85rem }
.rows .has-booking { color: var(--hi-vis) }
.needed { gap: 4px; color: var(--faint) }
.needed[aria-pressed="true"] { background: var(--text); color: var(--page); font-weight: inherit }
.needed :global(svg), .key-needed :global(svg) { width: 13px; height: 13px }
.needed[aria-pressed="true"] :global(svg), .key-needed :global(svg) { fill: currentColor }
.axis { grid-column: 2 }
.hours { position: relative; height: 1.2rem; font-size: 0.75rem }
.hours span { position: absolute; translate: -50% 0 }

.strip { position: relative; height: 14px; background: var(--raised) }
.strip > span { position: absolute; inset-block: 0; min-width: 2px }
.due { background: var(--tone); opacity: 0.8 }
.past { background: var(--past) }
.booked { background: var(--booked); box-shadow: inset 0 0 0 1px var(--hi-vis) }
.previewing .booked { opacity: 0.35 }
.offered { background: #0d1016d0; outline: 2px solid var(--screen); outline-offset: -1px; border-radius: 2px }
.strip > .present { inset-block: -5px; translate: -1px 0; background: white }

@media (pointer: coarse) { .rows button { min-height: 36px } }

/* The strips need the room, so the word moves from each star to the key. */
@media (max-width: 520px) {
  .axis .hours span:nth-child(even), .needed span { display: none }
  .rows { column-gap: 5px }
  .rows .needed { width: 36px }
  .chart-key .key-needed { display: flex }
}
