.layer { fill: var(--tone) }
.allowance-chart .tone-unknown { --tone: #c9d1dd }
.projection { fill: none; stroke: white; stroke-width: 2.2; stroke-dasharray: 2 5; stroke-linecap: round }
.ahead { --tone: radial-gradient(white 40%, transparent 45%) 0 0 / 5px 5px }
