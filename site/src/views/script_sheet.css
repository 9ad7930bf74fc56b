.line { display: grid; grid-template-columns: 4.6rem minmax(0, 1fr); align-items: baseline; margin-top: 1.1rem; break-inside: avoid }
.line p { margin: 0; line-height: 1.6; white-space: pre-wrap }
.tape { margin-left: 1rem; padding-left: 0.9rem; border-left: 2px solid var(--border) }
small { display: block; color: var(--muted-foreground); font-size: 0.76rem }
.flag { color: var(--serious) }
