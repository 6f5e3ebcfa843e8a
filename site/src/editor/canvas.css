#canvas { display: block; width: 100%; user-select: none; -webkit-user-select: none; touch-action: manipulation; }

.ruler { fill: white; stroke: #27463d; stroke-width: 6; paint-order: stroke; font-size: 26px; font-weight: 700; text-anchor: middle; }

.square { fill: transparent; outline: none; cursor: pointer; -webkit-tap-highlight-color: transparent; }
.square:focus-visible { stroke: #f08c00; stroke-width: 8; }

@media (hover: hover) {
  .square:hover { fill: #2f6bd833; }
}
