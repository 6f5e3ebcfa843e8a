.help { width: 36rem; max-width: calc(100vw - 1rem); }
header { display: flex; flex-wrap: nowrap; align-items: center; justify-content: space-between; }
h2 { margin: 0; font-size: 1.5rem; }

.rule { display: flex; align-items: center; gap: 1rem; }
.rule svg { flex: none; width: 5rem; }
.rule p { margin: 0; }
