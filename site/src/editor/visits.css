.visits { display: grid; grid-template-columns: minmax(0, 1fr); gap: 0.2rem; padding: 0.4rem; outline: none; }
ul { display: grid; grid-template-columns: minmax(0, 1fr); gap: 0.2rem; margin: 0; padding: 0; list-style: none; }
ul:empty { display: none; }

li, .captions { display: grid; grid-template-columns: minmax(0, 1fr) 3.75rem 4.25rem 2.5rem; align-items: center; gap: 0.25rem; margin: 0; }
.captions { font-size: 0.8rem; color: var(--muted-foreground); }
.captions span { padding-left: 0.3rem; }
select { width: 100%; min-width: 0; }

/* At 320 pixels, a row has no room for the switch, so that goes under her numbers. */
.nervous { grid-area: 2 / 2 / auto / -1; justify-self: start; margin: 0; font-size: 0.9rem; }
li + li { padding-top: 0.3rem; border-top: 1px solid var(--rule); }

.draw { display: flex; align-items: center; gap: 0.25rem; padding: 0.1rem 0.3rem; border-radius: 10px; text-align: left; }
.draw:hover { background: var(--backdrop); }
.draw[aria-pressed="true"] { background: var(--backdrop); box-shadow: inset 0 0 0 2px var(--coat); }
.draw b { flex: 1; }
.face { flex: none; width: 2rem; height: 2rem; }
