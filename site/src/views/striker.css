.context { max-height: 36dvh; margin: 0; overflow: auto; color: var(--muted-foreground); font: 1.15rem/1.6 var(--font-text) }
.context { -webkit-user-select: none; user-select: none; touch-action: manipulation }
mark { padding: 0.1em 0; background: var(--marker); color: var(--foreground) }
.quoted { padding-block: 0.1em; cursor: text }
.quoted:hover { color: var(--primary-text) }
.struck { background: var(--paper); color: var(--muted-foreground); text-decoration: line-through 2px var(--serious) }
.quoted.selected { background: light-dark(#1f6670, #8fd6dc); color: var(--paper); text-decoration-color: currentColor }
.striking { display: flex; flex-wrap: wrap; align-items: center; gap: 0.3rem 0.5rem }
