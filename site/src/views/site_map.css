.map { border: 1px solid var(--line); border-radius: 12px; overflow: hidden; background: var(--panel) }
.map > svg { display: block; width: 100%; height: auto; user-select: none; touch-action: none }
.roof { fill: #232c3b; stroke: #46546b; stroke-width: 0.35 }
.name { fill: var(--text); font-size: 2.6px; font-weight: 600; text-anchor: middle }
.meter { fill: var(--text); stroke: #0d1016; stroke-width: 0.4 }
footer { display: flex; flex-wrap: wrap; align-items: center; justify-content: space-between; gap: 4px 16px; min-height: 42px; padding: 5px 14px; font-size: 0.9rem }
