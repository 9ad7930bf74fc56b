.context { max-height: 36dvh; overflow: auto; color: var(--muted-foreground); font: 1.15rem/1.6 var(--font-text) }
mark { padding: 0.1em 0; background: var(--marker); color: var(--foreground) }
.trimmers, .edge { display: flex; align-items: center; gap: 0.6rem }
.trimmers { flex-wrap: wrap; justify-content: space-between }
.timing { font-size: 0.85rem }

@media (max-width: 760px) {
  .timing { order: 1; width: 100%; text-align: center }
}
