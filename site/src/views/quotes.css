.filter { border-radius: 1rem }
.filter[aria-pressed="true"] { border-color: var(--foreground); background: var(--foreground); color: var(--paper) }
label { font-size: 0.85rem }
.quotes { margin: 0; padding: 0 1rem 2rem; list-style: none; outline: none }
.quote { display: grid; gap: 0.3rem; margin: 0; padding-block: 0.7rem; border-top: 1px solid var(--border) }
header { display: flex; flex-wrap: wrap; align-items: center; gap: 0.3rem 0.5rem; font-size: 0.82rem }
