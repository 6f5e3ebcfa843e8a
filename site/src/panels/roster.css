.roster { margin: 0; padding: 0.3rem; list-style: none; }
li { margin: 0; }

button { display: flex; align-items: center; gap: 0.5rem; width: 100%; padding: 0.15rem 0.5rem; border-radius: 10px; text-align: left; }
button:hover { background: var(--backdrop); }
button[aria-pressed="true"] { background: var(--backdrop); box-shadow: inset 0 0 0 2px var(--coat); }

svg { flex: none; width: 2rem; height: 2rem; }
.name { flex: none; display: grid; min-width: 2.75rem; }
.name small { font-size: 0.75rem; line-height: 1; }
.news { flex: 1; font-size: 0.9rem; }
.due { padding: 0 0.5rem; border-radius: 1rem; background: var(--coat); color: white; font-size: 0.8rem; font-weight: 700; white-space: nowrap; }
