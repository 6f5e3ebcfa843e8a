polyline { fill: none; stroke: var(--coat); stroke-linecap: round; stroke-linejoin: round; }
circle { fill: var(--coat); }
