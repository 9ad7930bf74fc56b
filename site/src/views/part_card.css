.part { display: grid; flex: 1; gap: 0.4rem; min-width: 0; outline: none; scroll-margin: 1rem }
.part:focus > .slip { outline: 2px solid var(--ring) }

.slip {
  display: grid;
  gap: 0.3rem;
  min-width: 0;
  padding: 0.45rem 0.8rem 0.65rem;
  border-left: 4px solid var(--voice, transparent);
  border-radius: 3px;
}

.clip { background: var(--paper); box-shadow: 0 1px 2px #0002, 0 3px 8px #0000000a }
.sound { background: repeating-linear-gradient(120deg, #8881 0 6px, transparent 6px 12px) }

header, footer, .names { display: flex; align-items: center; gap: 0.2rem 0.5rem }
header { min-height: 1.75rem }
footer { flex-wrap: wrap; color: var(--muted-foreground); font-size: 0.76rem; overflow-wrap: anywhere }
.names { flex: 1; flex-wrap: wrap; min-width: 0 }
.cue { display: flex; align-items: baseline; gap: 0.5rem; font-size: 0.8rem }
.starts-at { color: var(--muted-foreground); font-size: 0.76rem }
.length { font-size: 0.82rem; font-weight: 700 }

.notice {
  --tone: var(--muted-foreground);
  display: flex;
  gap: 0.5rem;
  padding: 0.4rem 0.6rem;
  border-radius: 3px;
  background: color-mix(in srgb, var(--tone) 10%, var(--paper));
  color: var(--tone);
  font-size: 0.83rem;
}

.notice > div { flex: 1; min-width: 0 }
.notice :global(svg) { flex: none; margin-top: 0.15rem }
.is-serious { --tone: var(--serious) }
.is-caution { --tone: var(--caution); background: color-mix(in srgb, #f2b01e 17%, var(--paper)) }
.finding { margin: 0; color: var(--foreground); overflow-wrap: anywhere }
.finding strong { color: var(--tone) }

/* A warning at a join lies across the two slips, like splicing tape. */
.part > .notice { z-index: 1; margin: 0 1.25rem; border: 1px dashed var(--tone) }
.part > .notice:has(+ .slip) { margin-bottom: -0.6rem }

details, summary { margin: 0; padding: 0; border: 0; min-height: 0; font-size: 0.8rem }
summary { width: fit-content }
.skipped { margin: 0.3rem 0; color: var(--foreground); font: italic 0.95rem/1.5 var(--font-text) }
