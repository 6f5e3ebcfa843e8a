.problems { padding: 0.6rem 0.9rem; border: 1px solid var(--alarm); border-radius: 14px; background: var(--paper); }
h3 { margin: 0; font-size: 1.1rem; }
ul { margin: 0; padding-left: 1.1rem; font-size: 0.9rem; line-height: 1.3; }
li { margin: 0.25rem 0 0; }
