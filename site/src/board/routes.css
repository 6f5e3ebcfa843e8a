.route { opacity: 0.8; }
.route :global(polyline) { stroke-width: 4.5; }
.route.expected :global(polyline) { stroke-dasharray: 0 10; }
.route.watched :global(polyline) { stroke-width: 13; stroke-dasharray: none; }

.stop rect { fill: var(--coat); stroke: #fbf4e2; stroke-width: 2; }
.stop text { fill: white; font-size: 17px; font-weight: 700; text-anchor: middle; }
