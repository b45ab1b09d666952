.machines { padding: 12px 10px 6px; overflow: hidden; --row-background: var(--panel) }
header { display: flex; flex-wrap: wrap; justify-content: space-between; align-items: baseline; gap: 0 12px; padding: 0 6px 4px }
.others { margin: 0; font-size: 0.85rem }
.machines :global(th), .machines :global(td) { height: auto; padding: 3px 6px; font-size: 0.92rem; background: var(--panel); border-color: var(--line) }
.machines :global(th) { font-size: 0.8rem }

.name { display: flex; align-items: center; gap: 7px }
.worn { color: var(--hi-vis); font-size: 0.8rem; font-weight: 700 }
.share { display: inline-flex; align-items: center; justify-content: space-between; gap: 4px; width: 4.9rem }
.share::before {
  content: ""; width: 2.5rem; height: 7px; border-radius: 2px;
  background: linear-gradient(90deg, var(--tone) var(--share), var(--line) 0);
}
input { vertical-align: middle }
.note { margin: 5px 6px 2px; font-size: 0.8rem }

/* A phone has room for each machine's tag, but not its name or its bar. */
@media (max-width: 520px) {
  .machines { padding-inline: 4px }
  .machines :global(th), .machines :global(td) { padding-inline: 3px }
  .label, .share::before, .machines :global(th svg) { display: none }
  .machines :global(.data-table) { margin-inline: 0 }
  .share { width: auto }
  .worn { display: block }
}
@media (max-width: 389px) {
  .machines :global(th), .machines :global(td) { padding-inline: 2px; font-size: 0.75rem }
}
