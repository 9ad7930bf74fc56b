.sheets { display: flex; flex-direction: column; height: 100% }
.on-paper { background: var(--paper) }
.tabs { flex: none; margin: 0; padding-inline: 1rem }
.panel { position: relative; flex: 1; min-height: 0; margin: 0; padding: 0 }
.away { visibility: hidden }

@media screen {
  .sheet { position: absolute; inset: 0; overflow: auto }
}
