/* The board is 10 by 7, and always leaves a strip of the window under it, to scroll by. */
#canvas { --strip: 48px; display: block; width: min(100%, (100svh - var(--strip)) * 10 / 7); margin-inline: auto; scroll-margin-bottom: var(--strip); user-select: none; -webkit-user-select: none; touch-action: manipulation; }

/* A finger scrolls the page, unless it's on a tile and is drawing a route. */
#canvas.drawing { touch-action: none; pointer-events: none; }

.route :global(polyline) { stroke-width: 5; }
.route.chosen :global(polyline) { stroke-width: 11; }
.route.faded { opacity: 0.35; }

.fault rect { fill: none; stroke: var(--alarm); stroke-width: 7; }
.fault circle { fill: var(--alarm); }
.fault text { fill: white; font-size: 26px; font-weight: 700; text-anchor: middle; }

.ruler { fill: white; stroke: #27463d; stroke-width: 6; paint-order: stroke; font-size: 26px; font-weight: 700; text-anchor: middle; }

.square { pointer-events: all; cursor: pointer; }

@media (hover: hover) {
  .square:hover { fill: #2f6bd833; }
}
