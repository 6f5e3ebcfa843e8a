.glance { --tone: var(--calm); stroke: var(--tone); stroke-width: 5; stroke-linecap: round; animation: appear 200ms; }
.glance.alarming { --tone: var(--alarm); }
.glance circle { fill: white; }
.glance rect { fill: none; }
.eye { fill: white; stroke-width: 4; stroke-linejoin: round; }

.foresight line { stroke-dasharray: 8 9; }
.foresight rect { display: none; }

.blind-spots { fill: #14201c; opacity: 0.45; shape-rendering: crispEdges; animation: appear 200ms; }

@keyframes appear {
  from { opacity: 0; }
}
