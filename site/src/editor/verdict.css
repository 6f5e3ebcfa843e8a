.problems { padding: 0.6rem 0.9rem; border-color: var(--alarm); }
h3 { margin: 0; font-size: 1.1rem; }
ul { margin: 0; padding-left: 1.1rem; font-size: 0.9rem; line-height: 1.3; }
li { margin: 0.25rem 0 0; }
