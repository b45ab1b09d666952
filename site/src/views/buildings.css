.building { cursor: pointer; --state: var(--good) }
.building.over { --state: var(--bad) }
.roof { fill: #222b3a; stroke: #4b5a73; stroke-width: 0.35 }
.building:hover .roof { fill: #2a3547 }
.selected .roof { stroke: var(--hi-vis) }
text { text-anchor: middle }
.name { fill: var(--text); font-size: 2.6px; font-weight: 600 }
.now { fill: var(--faint); font-size: 2.3px }
.meter { fill: var(--state); stroke: #0d1016; stroke-width: 0.5 }
.meter-out .meter { fill: #0d1016; stroke: var(--hi-vis); stroke-dasharray: 0.7 0.5 }
.meter-out .now { fill: var(--hi-vis); font-weight: 700 }

@media (max-width: 720px) {
  .sign { scale: 1.6 }
  .sign.tall { scale: 1.9; rotate: -90deg }
}
