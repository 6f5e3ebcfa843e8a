textarea { width: 100%; font: 0.8rem monospace; word-break: break-all; }

.notice { position: sticky; top: 0.4rem; z-index: 1; display: flex; align-items: center; justify-content: space-between; gap: 0.5rem; width: min(36rem, 100% - 1rem); margin: 0.4rem auto 0; }
.notice span { overflow-wrap: anywhere; }
.notice button { flex: none; }

/* While a route is being drawn, it scrolls away with the page, so that it hides no tile. */
:global(.shopfront:has(#canvas.drawing)) .notice { position: static; }
