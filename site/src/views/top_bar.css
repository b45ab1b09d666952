header {
  position: sticky; top: 0; z-index: 2;
  display: flex; flex-wrap: wrap; align-items: center; gap: 8px 24px;
  padding: 10px 0; background: var(--page);
}
h1 { display: flex; align-items: center; gap: 10px; margin: 0; font-size: 1.15rem; white-space: nowrap }
h1 :global(svg) { width: 30px; height: 30px; padding: 5px; border-radius: 7px; background: var(--hi-vis); color: #191400 }
.period { flex: 1 1 220px; display: flex; align-items: center; gap: 12px; white-space: nowrap }
.period strong { font-size: 1.6rem; line-height: 1 }
.track { flex: 1; height: 6px; border-radius: 3px; background: var(--line); overflow: hidden }
.track div { height: 100%; background: var(--hi-vis) }
.controls { display: flex; flex-wrap: wrap; align-items: center; gap: 8px }
.run { min-width: 7.6rem }
.lost { margin: 0; min-width: 8.6rem; white-space: nowrap }
