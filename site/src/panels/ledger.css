.ledger { display: block; margin: 0; padding: 0.5rem 0.9rem; }
.ledger div { display: flex; align-items: center; justify-content: space-between; min-height: 1.5rem; }
dt { margin: 0; font-size: 0.9rem; }
dd { display: flex; align-items: center; gap: 1px; margin: 0; }
svg { width: 0.9rem; height: 1.2rem; }
b { min-width: 1.6rem; text-align: right; font-variant-numeric: tabular-nums; }
.total { margin-top: 0.25rem; padding-top: 0.25rem; border-top: 3px double var(--rule); }
