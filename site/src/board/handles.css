.aisle { cursor: help; }

.handle { fill: transparent; stroke: transparent; stroke-width: 5; outline: none; opacity: 1; cursor: grab; -webkit-tap-highlight-color: transparent; }
.handle[aria-disabled="true"] { cursor: default; }
.handle[aria-pressed="true"] { fill: #2f6bd826; stroke: var(--sugar); }
.handle.target { stroke: var(--sugar); stroke-dasharray: 11 8; cursor: pointer; }
.handle:focus-visible { stroke: #f08c00; stroke-width: 8; }

@media (hover: hover) {
  .handle[aria-disabled="false"]:hover { fill: #2f6bd81a; stroke: var(--sugar); }
}
