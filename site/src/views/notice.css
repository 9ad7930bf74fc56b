.notice {
  --tone: var(--muted-foreground);
  display: flex;
  gap: 0.5rem;
  padding: 0.4rem 0.6rem;
  border-radius: 3px;
  background: color-mix(in srgb, var(--tone) 10%, var(--paper));
  color: var(--tone);
  font-size: 0.83rem;
}

.notice > div { flex: 1; min-width: 0 }
.notice :global(svg) { flex: none; margin-top: 0.15rem }
.is-serious { --tone: var(--serious) }
.is-caution { --tone: var(--caution); background: color-mix(in srgb, #f2b01e 17%, var(--paper)) }
.finding { color: var(--foreground); overflow-wrap: anywhere }
.finding strong { color: var(--tone) }

/* A warning at a join lies across the two slips, like splicing tape. */
.at-join { z-index: 1; margin: 0 1.25rem; border: 1px dashed var(--tone) }
.at-join:nth-last-child(2) { margin-bottom: -0.6rem }

details, summary { margin: 0; padding: 0; border: 0; min-height: 0; font-size: 0.8rem }
details:not([open]) { display: inline-block }
summary { width: fit-content }
.skipped { margin: 0.3rem 0; color: var(--foreground); font: italic 0.95rem/1.5 var(--font-text) }
button { margin-right: 0.75rem; color: var(--tone); font-size: inherit; text-decoration: underline }

.accept { justify-self: start; margin: 0; color: var(--foreground); font-size: 0.8rem; text-decoration: none }

/* What's accepted has no warning's color, even when it's opened. */
.accepted, .accepted .notice { --tone: var(--muted-foreground) }
.accepted > summary { color: var(--tone); font-weight: 400 }
.accepted .notice { margin: 0.3rem 0; border: 0; background: color-mix(in srgb, var(--tone) 10%, var(--paper)) }
