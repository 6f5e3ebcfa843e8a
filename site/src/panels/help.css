.rule { display: flex; align-items: center; gap: 1rem; }
.rule svg { flex: none; width: 5rem; }
.rule p { margin: 0; }
