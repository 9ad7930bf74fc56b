footer, .source { display: flex; flex-wrap: wrap; align-items: center; gap: 0 0.5rem }
footer { justify-content: space-between }
button { min-height: 1.5rem; font-size: 0.76rem }
.source { width: auto; color: var(--muted-foreground); overflow-wrap: anywhere }
.source:hover { color: var(--primary-text) }
.note { margin: 0; color: var(--primary-text); font-size: 0.85rem; font-style: italic; overflow-wrap: anywhere }
.reel { position: relative; width: 4rem; height: 4px; border-radius: 2px; background: #8884 }
.reel span { position: absolute; inset-block: -2px; min-width: 3px; border-radius: 1px; background: var(--voice, var(--foreground)) }

@media (max-width: 760px) {
  .reel { width: 1.25rem }
  .source { column-gap: 0.3rem }
}
