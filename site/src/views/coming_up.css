.coming-up { margin-top: auto; padding-top: 10px; border-top: 1px solid var(--line) }
h3 { margin: 0; font-size: 0.8rem; font-weight: 400 }
p { display: flex; align-items: center; gap: 10px; margin: 6px 0 0 }
time { font-weight: 600 }
