.transcripts { display: flex; flex-direction: column; height: 100% }
.toolbar select { flex: 1.5 1 7rem; width: 0; font-weight: 600; text-overflow: ellipsis }
.transcript { flex: 1; min-height: 0; padding: 0.25rem 1.5rem 2rem 0.5rem; overflow: auto; outline-offset: -2px }
