.sheets { display: flex; flex-direction: column; height: 100% }
.on-paper { background: var(--paper) }
.tabs { flex: none; margin: 0; padding-inline: 1rem }
.sheet { position: relative; flex: 1; min-height: 0; margin: 0; padding: 0; overflow: auto }
