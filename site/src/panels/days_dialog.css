.chooser { --width: 50rem; }
.chooser > :global(header) { flex-wrap: wrap; }

/* The days and the player's shops look alike. */
.chooser :global(.choices) { display: grid; grid-template-columns: repeat(auto-fill, minmax(min(10rem, 40%), 1fr)); gap: 0.4rem; margin: 0; padding: 0; list-style: none; }
.chooser :global(.choices li) { margin: 0; }
.chooser :global(.choice) { display: grid; justify-items: start; gap: 0.2rem; width: 100%; padding: 0.5rem; border-radius: 12px; font-size: 0.9rem; text-align: left; white-space: normal; overflow-wrap: anywhere; }
.chooser :global(.choice:hover) { background: var(--backdrop); }
.chooser :global(.choice[aria-current="true"]) { box-shadow: inset 0 0 0 2px var(--sugar); }
