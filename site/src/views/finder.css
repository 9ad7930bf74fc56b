.finder { flex: 1 1 7rem; width: 0 }
.matches { padding-right: 0.4rem; white-space: nowrap }
