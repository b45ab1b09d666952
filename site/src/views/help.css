.help { width: min(48rem, 100vw - 24px); max-width: none; background: var(--panel); border-color: var(--line) }
h2 { outline: none }
h3 { margin: 0 0 2px; font-size: 1rem }
p { margin: 0 }
.topics, .key-list { display: grid; grid-template-columns: repeat(auto-fit, minmax(min(100%, 18rem), 1fr)); gap: 14px 28px }
.topics { margin: 16px 0 }
.key-list { gap: 0 28px; margin: 0 0 8px }
footer { display: flex; flex-wrap: wrap; justify-content: space-between; gap: 8px; margin-top: 16px }
