/* It keeps one height, so that a first click never puts a button under the second. */
.selection-bar {
  display: grid;
  flex: none;
  align-content: center;
  gap: 0.25rem;
  min-height: 5.6rem;
  padding: 0.3rem 1rem 0.6rem;
  border-top: 1px solid var(--border);
  background: color-mix(in srgb, var(--desk) 45%, var(--paper));
  font-size: 0.85rem;
}

.hint { display: flex; align-items: center; gap: 0.8rem; margin: 0; color: var(--muted-foreground) }
.hint strong { color: var(--foreground) }
.hint :global(svg) { flex: none; width: 2.4rem; height: 2.4rem; padding: 0.55rem; border-radius: 50%; background: var(--marker); color: var(--foreground) }
.facts, .actions { display: flex; align-items: center; gap: 0.4rem 0.6rem }
.actions { flex-wrap: wrap; align-items: end }
.labels { flex: 1 1 9rem; min-width: 0 }
.widen { color: var(--caution); font-size: inherit; text-decoration: underline }

@media (max-width: 760px) {
  .selection-bar { min-height: 9.2rem }
  .labels { flex-basis: 100% }
  .actions button { flex: 1 }
}
