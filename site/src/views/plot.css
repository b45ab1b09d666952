.plot { position: relative; flex: 1; min-height: 180px; margin: 24px 14px 26px 42px }
svg { position: absolute; width: 100%; height: 100%; overflow: visible }
svg :global(path) { vector-effect: non-scaling-stroke; stroke-linejoin: round }
.grid { stroke: var(--line) }
.limit-line { stroke: var(--bad); stroke-width: 1.5; stroke-dasharray: 6 4 }
.now { stroke: var(--hi-vis); opacity: 0.7 }

.tick { position: absolute; color: var(--faint); font-size: 0.8rem; white-space: nowrap }
.side { right: calc(100% + 6px); translate: 0 -50% }
.below { top: calc(100% + 4px); translate: -50% 0 }

.gap { position: absolute; inset-block: 0; background: repeating-linear-gradient(135deg, #e9edf340 0 1.5px, transparent 1.5px 6px) }
.gap::after { content: "unknown"; position: absolute; bottom: 100%; left: 50%; translate: -50% 0; color: var(--faint); font-size: 0.75rem }
