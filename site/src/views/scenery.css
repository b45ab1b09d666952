.land { fill: #121820 }
.dirt { fill: #22211f }
.road { stroke: #242b36; stroke-width: 8; fill: none }
.lane-line { stroke: #4a5566; stroke-width: 0.25; stroke-dasharray: 2.5 2.5; fill: none }
.haul-road { stroke: #35322c; stroke-width: 5; fill: none }
.footings { stroke: #5a554a; stroke-width: 0.35; fill: #1a1917 }
.playground { stroke: #3a5a50; stroke-width: 0.3; fill: #172823 }
.tree { fill: #1f3d31; stroke: #2c5443; stroke-width: 0.3; opacity: 0.9 }
.fence { stroke: var(--hi-vis); stroke-width: 0.4; stroke-dasharray: 2 0.8; fill: none; opacity: 0.75 }
.street-name { fill: var(--faint); font-size: 2.1px; letter-spacing: 0.15px }

.car { fill: #8792a4; animation: 6s linear infinite paused }
.moving .car { animation-play-state: running }
.eastward { animation-name: across }
.westward { animation-name: across; animation-direction: reverse }
.southward { animation-name: down; animation-delay: -1s }
.northward { animation-name: down; animation-direction: reverse; animation-delay: -2.2s }
@keyframes across { from { translate: -6px 0 } to { translate: 178px 0 } }
@keyframes down { from { translate: 0 -6px } to { translate: 0 118px } }
@media (prefers-reduced-motion: reduce) { .traffic { display: none } }
