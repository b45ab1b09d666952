.report { display: flex; flex-direction: column; justify-content: space-between; gap: 14px }
header { display: flex; align-items: center; gap: 10px }
header :global(svg) { flex: none; width: 34px; height: 34px }
.report h2 { color: inherit; font-size: 1.3rem }
h3 { margin: 0 0 6px; font-size: 0.93rem }
p, dl, dd, ul, li { margin: 0 }

dl { display: grid; grid-template-columns: repeat(3, 1fr); gap: 8px }
dl div { padding: 10px 12px; border-radius: 8px; background: var(--raised) }
dt { color: var(--faint); font-size: 0.85rem; font-weight: 400 }
dd { font-size: 1.5rem; font-weight: 650 }

ul { display: grid; grid-template-columns: repeat(8, 1fr); padding: 0; list-style: none }
li { display: grid; justify-items: center; gap: 1px }
footer { display: flex; flex-wrap: wrap; gap: 8px }

@media (max-width: 389px) {
  dl div { padding-inline: 6px }
  dd { font-size: 1.2rem }
  ul { grid-template-columns: repeat(4, 1fr); row-gap: 8px }
}
