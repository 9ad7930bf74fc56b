.masthead {
  display: flex;
  flex-wrap: wrap;
  align-items: center;
  gap: 0.3rem 1rem;
  padding: 0.6rem 1rem;
  background: var(--console);
  color: var(--foreground);
}

h1 {
  display: flex;
  align-items: center;
  gap: 0.5rem;
  margin: 0;
  color: #f5d76b;
  font: 700 0.8rem var(--font-sans);
  letter-spacing: 0.12em;
  text-transform: uppercase;
}

h1 :global(svg) { width: 1.3rem; height: 1.3rem }

input { border-color: transparent; background: none; box-shadow: none }
input:hover { border-color: var(--input) }
.title { flex: 1 1 8rem; width: 0; font: 600 1.35rem var(--font-text); text-overflow: ellipsis }

.running, .tools { display: flex; align-items: center; gap: 0.25rem }
.running { gap: 0.5rem; color: var(--muted-foreground); font-size: 0.85rem }
.running input { width: 4.6rem; padding-inline: 0.2rem; border-color: #fff3; font-family: var(--font-time); text-align: center }
output { color: var(--foreground); font-size: 1.5rem; font-weight: 700 }
.over { color: #ff9b90; font-weight: 600 }

@media (max-width: 760px) {
  .masthead { column-gap: 0.3rem }
  .title { font-size: 1.1rem }
  .running { order: 1; width: 100% }
}
