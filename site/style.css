@import "stet/look";

@palette { color: #1f6670; gray: warm; buttons: ink }

:root {
  --radius: 6px;
  --font-text: Charter, "Iowan Old Style", "Bitstream Charter", "Sitka Text", Georgia, serif;
  --font-time: ui-monospace, "SF Mono", Menlo, Consolas, "Liberation Mono", monospace;
  --font-heading: var(--font-text);
  --desk: light-dark(#efe9dd, #171513);
  --console: #1b1816;
  --paper: light-dark(#fffdf8, #242120);
  --marker: light-dark(#fdeea6, #554812);
  --serious: light-dark(#b3261e, #ff9b90);
  --caution: light-dark(#875400, #f0c063);
}

/* No speaker is red or amber, since those are for warnings. */
.voice-0 { --voice: light-dark(#59677a, #a5b4c8) }
.voice-1 { --voice: light-dark(#13727a, #62c8cf) }
.voice-2 { --voice: light-dark(#6b4bb0, #bba3f5) }
.voice-3 { --voice: light-dark(#477421, #a0ce76) }
.voice-4 { --voice: light-dark(#2a5fb8, #8db6ff) }
.voice-5 { --voice: light-dark(#9c3a86, #ee9ddc) }

body { background: var(--desk) }

.speaker, .kind {
  color: var(--voice, var(--muted-foreground));
  font: 700 0.72rem var(--font-sans);
  letter-spacing: 0.07em;
  text-transform: uppercase;
}

.time { font-family: var(--font-time); white-space: nowrap }
.in-and-out { white-space: nowrap }

.words {
  margin: 0;
  padding: 0;
  border: 0;
  color: var(--foreground);
  font: 1.06rem/1.5 var(--font-text);
  overflow-wrap: anywhere;
}

.words p { margin: 0 }
.words del { background: none; color: var(--muted-foreground); text-decoration: line-through var(--serious) }

.app > .alert { flex-wrap: wrap; align-items: center }

@media screen {
  .app { display: flex; flex-direction: column; height: 100dvh }
  .app > main { flex: 1; min-height: 0 }
}

/* At the bottom of a phone, a toast would cover the buttons for the next selection. */
@media (max-width: 760px) {
  .toasts { --toasts-inset: 0.5rem 0.5rem auto auto }
}

.toolbar { display: flex; flex-wrap: wrap; align-items: center; gap: 0.5rem; padding: 0.75rem 1rem }

.wide-dialog { width: min(46rem, 100vw - 1rem); max-width: none }
.wide-dialog .columns { --gap: 1rem; --column-width: 14rem }
.wide-dialog .source { height: min(18rem, 25dvh); field-sizing: fixed; font: 0.85rem/1.5 var(--font-time) }
.wide-dialog .apart { margin-right: auto }

.document { --background: var(--paper); --row-background: var(--paper); max-width: 50rem; padding: 0.75rem 1rem 3rem; overflow-wrap: break-word }
.document > h2 { margin: 0; font: 700 1.75rem var(--font-text) }
.document > p { margin: 0.2rem 0 0; font-size: 0.85rem }
.document > h3 { margin: 1.6rem 0 0.4rem; font: 700 1rem var(--font-sans) }
.document > h3 small { margin-left: 0.4rem; font-weight: 400 }

/* On a phone each row of the pull list is a card, where the words need a line of their own. */
.document td:has(.words) { flex-basis: 100%; grid-column: 1 / -1 }

/* A printout is just the edit's open sheet, running on over as many pages as it needs. */
@media print {
  .masthead, .timeline, .toolbar, .tabs, .sheet.away, [role="separator"], main :has(> .is-source) { display: none !important }
  :is(main, main *):has(.sheet):not(:has(> .is-source)), .sheet {
    display: block !important;
    width: auto !important;
    height: auto !important;
    overflow: visible !important;
  }
  html, body, .sheets { background: none !important }
}
