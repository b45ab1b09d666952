header {
  position: sticky; top: 0; z-index: 2;
  display: flex; flex-wrap: wrap; align-items: center; gap: 0 24px;
  padding: 0 0 8px; background: var(--page);
}
.title { flex-basis: 100%; height: var(--message-row); display: flex; align-items: center; gap: 10px }
.title p { margin: 0; font-size: 0.8rem; line-height: 1.2 }
h1 { margin: 0; font-size: 1.1rem; line-height: 1.25 }
.title :global(svg) { flex: none; width: 34px; height: 34px; padding: 5px; border-radius: 7px; background: var(--hi-vis); color: #191400 }
.period { flex: 1 1 220px; display: flex; align-items: center; gap: 12px; white-space: nowrap }
.period strong { font-size: 1.6rem; line-height: 1 }
.track { flex: 1; height: 6px; border-radius: 3px; background: var(--line); overflow: hidden }
.track div { height: 100%; background: var(--hi-vis) }
.controls { display: flex; flex-wrap: wrap; align-items: center; gap: 8px }
.run { min-width: 7.6rem }
.lost { margin: 0; min-width: 8.6rem; white-space: nowrap }

@media (max-width: 720px) {
  header { gap: 4px 12px }
  .title p { display: none }
  .period { flex-basis: 9rem }
  .period .faint { display: none }
  .lost { min-width: 0 }
  .controls { flex-basis: 100%; gap: 4px; font-size: 0.9rem }
  .controls button { padding-inline: 6px; font-size: inherit }
  .run { flex: 1; min-width: 0 }
}

@media (max-width: 389px) {
  .period { flex-basis: 7rem }
  .controls { font-size: 0.8rem }
  .controls button { padding-inline: 4px }
  .controls .icon { width: 34px; min-width: 0 }
  .run :global(svg) { display: none }
}
