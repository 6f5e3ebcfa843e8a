.plan { width: 100%; height: auto; border: 3px solid #27463d; border-radius: 8px; background: #fbf4e2; }
rect { shape-rendering: crispEdges; }
.rack { fill: #8a6a4f; }
.poster { fill: #f6c644; }
.sugar { fill: var(--sugar); }
polyline { fill: none; stroke: var(--coat); stroke-width: 0.12; stroke-linecap: round; stroke-linejoin: round; }

.stars { display: inline-flex; gap: 0.1em; vertical-align: -0.12em; }
.star { width: 1.05em; height: 1.05em; color: #a39c8c; }
.star.earned { fill: #f6c644; color: #b98a10; }
