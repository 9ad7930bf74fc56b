.choices { display: grid; gap: 0.1rem }
.choices :global(button) { justify-content: start }
small { margin-top: 0.4rem; padding: 0.6rem 0.6rem 0; border-top: 1px solid var(--border) }
