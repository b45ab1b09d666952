.advice { --state: var(--bad); display: flex; flex-direction: column; gap: 6px }
.advice.within { --state: var(--good) }
.advice.could_save { --state: var(--hi-vis) }
p { margin: 0 }

header { display: flex; gap: 10px; align-items: center; margin-bottom: 4px }
header :global(svg) { flex: none; width: 30px; height: 30px; color: var(--state) }
.advice h2 { color: var(--state); font-size: 1.15rem }
.deadline { display: flex; flex-wrap: wrap; gap: 0 10px; margin: -8px 0 0 40px }
.unspared { color: var(--hi-vis) }
.legend { display: flex; justify-content: space-between; gap: 12px; font-size: 0.8rem }

ul { display: grid; gap: 5px; margin: 0; padding: 0; list-style: none; outline: none }
li {
  display: grid; grid-template: "steps steps steps" "fleet loss action" / minmax(0, 1fr) auto 4.6rem;
  align-items: center; gap: 1px 12px; margin: 0; padding: 5px 10px;
  border: 1px solid transparent; border-radius: 8px; background: var(--raised);
}
.own { background: none; border-color: var(--line) }
.own .steps { font-weight: 600 }
.choice:hover { border-color: var(--screen) }
.best { background: #ffc93314; border-color: #ffc93366 }
.steps { grid-area: steps; font-size: 0.93rem; line-height: 1.3 }
.timed { padding: 0 6px; border-radius: 4px; background: #6ff0ff26; color: var(--screen) }
.warning { grid-area: 3 / 1 / auto / -1; font-size: 0.85rem }
.warning strong { margin-right: 4px; color: var(--hi-vis) }
.fleet { grid-area: fleet; display: flex; flex-wrap: wrap; gap: 3px }
.loss { grid-area: loss; font-size: 1.1rem }
li > button, .mark { grid-area: action }
.mark { font-weight: 600; text-align: center }
.nothing { margin: auto; padding: 16px 0; max-width: 22rem; text-align: center }
.last-resort { margin-bottom: auto; text-align: center; outline: none }
