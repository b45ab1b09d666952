.cards { display: grid; grid-template-columns: repeat(4, minmax(0, 1fr)); gap: 12px }
.neighbor {
  --state: var(--good);
  container-type: inline-size;
  display: grid; grid-template-columns: minmax(0, 1fr); align-content: start; gap: 3px;
  padding: 10px 12px; text-align: start; cursor: pointer;
}
.neighbor.over { --state: var(--bad) }
.neighbor:hover { background: var(--raised) }
.neighbor[aria-pressed="true"] { border-color: var(--hi-vis); background: var(--raised) }
.heading { display: flex; flex-wrap: wrap; justify-content: space-between; align-items: baseline; gap: 0 6px }

/* The words shrink with the card, so that the four cards' lines stay level. */
strong, .reading { font-size: min(1em, 8.7cqi) }
.limit, .left, .unknown { font-size: min(0.85rem, 7.7cqi) }
.average { font-size: min(1.75rem, 19cqi); font-weight: 650; line-height: 1.1; color: var(--state) }
.verdict { color: var(--state); font-weight: 600; font-size: 0.9rem }

.bar { position: relative; display: flex; height: 12px; margin: 3px 0; background: #0d1016; border-radius: 2px }
.bar > span { flex: none; background: var(--tone) }
.bar > .to-come { opacity: 0.33 }

/* The limit is a white line, and whatever is past it is outlined in red. */
.bar::after { content: ""; position: absolute; inset: -3px auto -3px calc(var(--limit) - 1px); border-left: 2px solid white }
.over .bar::before { content: ""; position: absolute; inset: -3px 0 -3px var(--limit); border: 2px solid var(--bad); border-radius: 0 3px 3px 0 }

@media (max-width: 720px) { .cards { grid-template-columns: repeat(2, minmax(0, 1fr)); gap: 8px } }
