.console { max-width: 1680px; margin: 0 auto; padding: 0 16px 24px; background: var(--page); color: var(--text) }
main { display: grid; grid-template-columns: minmax(0, 1fr) 520px; gap: 12px }
.site-column, .desk-column { display: grid; gap: 12px; grid-template-columns: minmax(0, 1fr) }
.site-column { align-content: start }
.desk-column { grid-template-rows: minmax(26rem, 1fr) auto }
.charts { grid-column: 1 / -1; display: grid; grid-template-columns: repeat(auto-fit, minmax(min(100%, 26rem), 1fr)); gap: 12px }

@media (max-width: 1180px) {
  main { grid-template-columns: minmax(0, 1fr) }
  .desk-column { grid-template: none / repeat(auto-fit, minmax(min(100%, 30rem), 1fr)) }
}

@media (max-width: 720px) { .console { padding-inline: 8px } }
