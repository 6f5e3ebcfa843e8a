.your-shops { display: grid; grid-template-columns: minmax(0, 1fr); gap: 0.5rem; padding-top: 0.75rem; border-top: 1px solid var(--rule); outline: none; }
header { display: flex; flex-wrap: wrap; align-items: center; gap: 0.5rem; }
h2 { flex: 1; margin: 0; font-size: 1.5rem; white-space: nowrap; }
p { margin: 0; }

.copying { display: flex; gap: 0.25rem; min-width: 0; }
.copying select { min-width: 0; }
.copying button { flex: none; }

.actions { display: flex; flex-wrap: wrap; }
