header {
  position: sticky; top: 0; z-index: 2;
  display: flex; flex-wrap: wrap; align-items: center; gap: 8px 24px;
  padding: 10px 0; background: var(--page);
}
.title { display: flex; align-items: center; gap: 10px }
.title p { margin: 0; font-size: 0.8rem; line-height: 1.2 }
h1 { margin: 0; font-size: 1.1rem; line-height: 1.25 }
.title :global(svg) { flex: none; width: 34px; height: 34px; padding: 5px; border-radius: 7px; background: var(--hi-vis); color: #191400 }
.period { flex: 1 1 220px; display: flex; align-items: center; gap: 12px; white-space: nowrap }
.period strong { font-size: 1.6rem; line-height: 1 }
.track { flex: 1; height: 6px; border-radius: 3px; background: var(--line); overflow: hidden }
.track div { height: 100%; background: var(--hi-vis) }
.controls { display: flex; flex-wrap: wrap; align-items: center; gap: 8px }
.run { min-width: 7.6rem }
.lost { margin: 0; min-width: 8.6rem; white-space: nowrap }
