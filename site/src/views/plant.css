.machine { cursor: pointer; outline: none }
.machine[aria-disabled="true"] { cursor: default }
.machine.moving { transition: translate 170ms linear }
.highlight { fill: transparent; stroke-width: 0.35; pointer-events: none }
.machine:focus-visible .highlight { fill: #ffffff22; stroke: white }

/* After a tap, the browser may think that a neighbor is hovered over. */
@media (hover: hover) { .machine[aria-disabled="false"]:hover .highlight { fill: #ffffff22; stroke: white } }

.body { fill: var(--tone); stroke: #0d1016; stroke-width: 0.3; opacity: 0.5 }
.working .body { opacity: 1 }
.tracks { stroke: #0d1016; stroke-width: 1.1; stroke-linecap: round }
.tool { stroke: #0d1016; stroke-width: 0.7; stroke-linejoin: round }
.hole { fill: #0d1016; fill-opacity: 0.55; stroke: none }

.tag rect { fill: #0d1016; stroke: var(--tone); stroke-width: 0.25 }
.tag text { fill: var(--tone); font-size: 2.1px; font-weight: 700; text-anchor: middle }
.paused circle, .needed circle { fill: white }
.paused path { stroke: #0d1016; stroke-width: 0.55 }
.needed path { fill: #0d1016 }

.pulse { fill: none; stroke: var(--tone); stroke-width: 0.35; opacity: 0; pointer-events: none }
.working.moving .pulse { animation: pulse 1.1s ease-out infinite }
@keyframes pulse { from { scale: 0.4; opacity: 1 } to { scale: 1.2; opacity: 0 } }

.next-spot { pointer-events: none }
.next-spot circle { fill: #0d101688; stroke: var(--tone); stroke-width: 0.35; stroke-dasharray: 0.8 0.55 }
.next-spot text { fill: #e9edf3; font-size: 2px; text-anchor: middle; paint-order: stroke; stroke: #0d1016aa; stroke-width: 0.45 }

@media (prefers-reduced-motion: reduce) {
  .machine.moving { transition: none }
  .working.moving .pulse { animation: none }
}

@media (max-width: 720px) {
  .machine { scale: 1.5 }
  .next-spot text { display: none }
}
