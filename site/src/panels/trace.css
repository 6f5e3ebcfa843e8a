.trace { padding: 0.6rem 0.4rem 0.4rem; border-color: var(--alarm); }
h3 { margin: 0 0.5rem; font-size: 1.1rem; }
p { margin: 0 0.5rem 0.25rem; font-size: 0.85rem; }
.trace :global([role="treeitem"]) { height: auto; min-height: 2.6rem; }
.entry { display: grid; padding-block: 0.15rem; line-height: 1.2; white-space: normal; }
.trace :global([role="treeitem"]:has([aria-current="true"])) { background: var(--backdrop); box-shadow: inset 0 0 0 2px var(--alarm); }
