.map { border: 1px solid var(--line); border-radius: 12px; overflow: hidden; background: var(--panel) }
.map > div { -webkit-tap-highlight-color: transparent }
svg { display: block; width: 100%; height: auto; user-select: none }
footer { display: flex; flex-wrap: wrap; align-items: center; justify-content: space-between; gap: 4px 16px; min-height: 42px; padding: 5px 14px; font-size: 0.9rem }
