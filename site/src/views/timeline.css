.timeline { display: flex; align-items: center; gap: 1rem; padding: 0.5rem 1rem 0.8rem; background: var(--console) }
.track { position: relative; display: flex; flex: 1; min-width: 0; height: 1.75rem; border-radius: 3px; background: #ffffff0f }
.block { position: relative; flex: none; min-width: 0; min-height: 0; padding: 0; container-type: inline-size }

.block span {
  position: absolute;
  inset: 0 min(2px, 20%) 0 0;
  overflow: hidden;
  border-radius: 3px;
  background: #575049;
  color: #f3ede2;
  font: 700 0.66rem/1.75rem var(--font-sans);
  letter-spacing: 0.04em;
  text-align: left;
  text-indent: 0.35rem;
  white-space: normal;
}

.block:hover span { filter: brightness(1.15) }
.tape span { background: var(--voice); color: #15120f }
.sound span { background: repeating-linear-gradient(120deg, #575049 0 4px, #3a3530 4px 8px) }

@container (max-width: 1.4rem) {
  .block span { color: transparent }
}

.flagged::before {
  content: "";
  position: absolute;
  top: -9px;
  left: -6px;
  border: 5px solid transparent;
  border-top: 7px solid #ff7a6b;
}

.target { position: absolute; inset-block: -5px; border-left: 2px solid #f5d76b }
.warnings { display: flex; flex: none; align-items: center; gap: 0.4rem; color: #ff9b90; font-size: 0.85rem }
.warnings :global(svg) { color: inherit }
.clear { color: #a0ce76 }
