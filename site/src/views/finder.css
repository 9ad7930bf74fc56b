.finder { flex: 1 1 7rem; width: 0 }
.matches { white-space: nowrap }
