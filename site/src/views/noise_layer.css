.noise { opacity: 0.65; fill-rule: evenodd; stroke: #ffffff55; stroke-width: 0.15; stroke-linejoin: round; pointer-events: none }
.key { display: flex; flex-wrap: wrap; align-items: center; gap: 2px 8px; margin: 0; white-space: nowrap }
.bands { display: flex; border-radius: 4px; overflow: hidden; color: white; font-size: 0.78rem }
.bands span { padding: 1px 6px; box-shadow: inset 0 0 0 1rem #1a1c2159 }
