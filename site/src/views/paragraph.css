.paragraph {
  display: grid;
  grid-template-columns: 3.9rem minmax(0, 42rem);
  align-items: baseline;
  gap: 0.8rem;
  padding-block: 0.4rem;
}

.gutter { font-size: 0.76rem; font-weight: 700; text-align: right }
.gutter :global(.estimate) { color: var(--muted-foreground); font-weight: 400 }
p { margin: 0; font: 1.1rem/1.6 var(--font-text); overflow-wrap: anywhere }
.stamp { padding-inline: 0.2rem; border: 1px solid var(--border); border-radius: 3px; font-size: 0.68rem; font-weight: 700; vertical-align: 0.1em }

.paragraph { -webkit-user-select: none; user-select: none; touch-action: manipulation }
.word { padding-block: 0.14em; cursor: text }
.word:hover { color: var(--primary-text) }
.marked { background: var(--marker) }
.used { box-shadow: inset 0 -2px light-dark(#c79a00, #d9b53a) }
.word.selected { background: light-dark(#1f6670, #8fd6dc); color: var(--paper) }

.clip-number {
  margin-right: 0.15rem;
  padding: 0.1rem 0.3rem;
  border-radius: 3px;
  background: var(--foreground);
  color: var(--paper);
  font: 700 0.66rem var(--font-sans);
  vertical-align: 0.2em;
}
