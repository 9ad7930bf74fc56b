.story { max-width: 50rem; margin-inline: auto; padding: 0.9rem 1rem 3rem 0.25rem }
.story :global(ul) { gap: 0.5rem }
.story :global(ul > li) { gap: 0; padding: 0; border: 0; background: var(--desk); box-shadow: none }
.additions { justify-content: center; margin-top: 1.25rem }
.additions button { background: var(--paper); box-shadow: 0 1px 2px #0003 }
.empty { padding-block: 2.1rem 0 }

.welcome {
  display: flex;
  align-items: center;
  justify-content: space-between;
  gap: 1rem;
  margin: 0 0 0.9rem 2rem;
  color: var(--muted-foreground);
  font-size: 0.85rem;
}

.welcome button { flex: none }
