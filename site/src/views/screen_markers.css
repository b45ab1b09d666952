.screen { outline: none }
.panel-grip { cursor: grab }
.turn-grip { cursor: crosshair }
.held .panel-grip { cursor: grabbing }
.highlight { fill: transparent; pointer-events: none }
.screen:hover .highlight, .held .highlight { fill: #6ff0ff26 }
.screen:focus-visible .panel-grip .highlight { stroke: white; stroke-width: 0.3 }
.board { fill: var(--screen) }
.knob { fill: #0d1016; stroke: var(--screen); stroke-width: 0.45 }
.screen text { fill: #04262b; font-size: 2.1px; font-weight: 700; text-anchor: middle }
.was { stroke: var(--screen); stroke-width: 0.4; stroke-dasharray: 0.6 0.8; opacity: 0.5; pointer-events: none }
.pending { display: flex; align-items: center; gap: 10px; margin: 0 }
.route { stroke: var(--screen); stroke-width: 0.3; stroke-dasharray: 1 1; pointer-events: none }
.ghost-screen { fill: #6ff0ff55; stroke: white; stroke-width: 0.35; pointer-events: none }
