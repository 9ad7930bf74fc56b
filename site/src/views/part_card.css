.part { display: grid; flex: 1; gap: 0.4rem; min-width: 0; outline: none; scroll-margin-block: 1rem 4.5rem }
.part:focus > .slip { outline: 2px solid var(--ring) }

.slip {
  display: grid;
  gap: 0.3rem;
  min-width: 0;
  padding: 0.45rem 0.8rem 0.65rem;
  border-left: 4px solid var(--voice, transparent);
  border-radius: 3px;
}

.clip { background: var(--paper); box-shadow: 0 1px 2px #0002, 0 3px 8px #0000000a }
.sound { background: repeating-linear-gradient(120deg, #8881 0 6px, transparent 6px 12px) }

header, .names { display: flex; align-items: center; gap: 0.2rem 0.5rem }
header { min-height: 1.75rem }
.names { flex: 1; flex-wrap: wrap; min-width: 0 }
.cue { display: flex; align-items: baseline; gap: 0.5rem; font-size: 0.8rem }
.starts-at { color: var(--muted-foreground); font-size: 0.76rem }
.length { font-size: 0.82rem; font-weight: 700 }

.buttons { display: flex; margin-right: -0.4rem }
.buttons :global(svg) { color: var(--muted-foreground) }

textarea, .description {
  width: auto;
  min-height: 0;
  margin-inline: -0.4rem;
  padding: 0.2rem 0.35rem;
  border-color: transparent;
  background: none;
  box-shadow: none;
  font-size: 0.95rem;
  line-height: 1.5;
  resize: none;
}

:is(textarea, .description):is(:hover, :focus, :placeholder-shown) { border-color: var(--input); background: var(--paper) }
.fields { display: flex; align-items: center; gap: 0.4rem }
.description { flex: 1; min-width: 0; margin-right: 0; font-style: italic }
.seconds { width: 3.5rem; min-height: 0; padding: 0.2rem; text-align: center }
