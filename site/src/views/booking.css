.booking { width: min(28rem, 100vw - 24px); max-width: none; background: var(--panel); border-color: var(--line) }
form { display: grid; gap: 12px }
h2, p { margin: 0 }
.day { display: grid; gap: 6px; padding: 6px 14px 0 }
.times { display: grid; grid-template-columns: repeat(2, minmax(0, 1fr)); gap: 12px }
footer { display: flex; flex-wrap: wrap; justify-content: flex-end; gap: 8px; margin: 0 }
.remove { margin-right: auto }
