.trimmers, .edge { display: flex; align-items: center; gap: 0.6rem }
.trimmers { flex-wrap: wrap; justify-content: space-between }
.timing { font-size: 0.85rem }
.refusal { color: var(--serious) }

@media (max-width: 760px) {
  .timing { order: 1; width: 100%; text-align: center }
}
