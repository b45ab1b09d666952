.console { max-width: 1680px; margin: 0 auto; padding: 0 16px 24px; background: var(--page); color: var(--text) }

/* The charts take up whatever height the desk has beyond the map's, so neither side has a hole. */
main { display: grid; grid-template: "site desk" auto "charts desk" 1fr / minmax(0, 1fr) 520px; gap: 12px }
.site-column, .desk-column { display: grid; gap: 12px; grid-template-columns: minmax(0, 1fr) }
.site-column { grid-area: site }
.desk-column { grid-area: desk; grid-template-rows: minmax(26rem, 1fr) auto auto }
.charts { grid-area: charts; display: grid; grid-template-columns: repeat(auto-fit, minmax(min(100%, 19rem), 1fr)); gap: 12px }
.charts > :global(section) { display: flex; flex-direction: column }

@media (max-width: 1180px) {
  main { grid-template: "site" "desk" "charts" / minmax(0, 1fr) }
  .desk-column { grid-template: none / minmax(0, 1fr) }
}

@media (1000px <= width <= 1180px) {
  .desk-column { grid-template: auto 1fr / minmax(0, 1fr) 520px }
  .desk-column > :global(:first-child) { grid-row: span 2 }
}

@media (max-width: 720px) { .console { padding-inline: 8px } }
