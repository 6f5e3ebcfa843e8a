text { font-weight: 700; text-anchor: middle; }
path { stroke-linecap: round; stroke-linejoin: round; }
.shade { fill: #3a281426; }

.paper { fill: var(--sugar); stroke: #173c80; stroke-width: 1.5; }
.fold { stroke: #a9c6f7; stroke-width: 1.5; }
.bag-label { fill: white; }

.shelf-back { fill: #f7dfae; stroke: #c08c48; stroke-width: 4; }
.plank { stroke: #c08c48; stroke-width: 6; }
.gap { fill: #c08c482b; }
.counts { pointer-events: none; }
.ticket { fill: #173c80; stroke: white; stroke-width: 2.5; }
.stack-size { fill: white; font-size: 20px; }

.legs { stroke: #412c1e; stroke-width: 6; }
.poster { fill: #f6c644; stroke: #27463d; stroke-width: 6; }
.slogan { fill: #27463d; font: 700 25px var(--font-heading); letter-spacing: 2px; }
.cup { fill: #fffaf0; stroke: #27463d; stroke-width: 3; }

.coat { fill: var(--coat); stroke: #2b201866; stroke-width: 1.5; }
.skin { fill: var(--skin); }
.hair { fill: var(--hair); }
.ink { fill: #2b2018; }
.feature { fill: none; stroke: #2b2018; stroke-width: 2; }
.wide-eye { fill: white; stroke: #2b2018; }
.flower { fill: #f6c644; stroke: white; stroke-width: 2.5; }
.handle { fill: none; stroke: #8a5d24; stroke-width: 3; }
.wicker { fill: #e0b068; stroke: #8a5d24; stroke-width: 2; }

.bubble { fill: white; stroke: var(--coat); stroke-width: 2.5; }
.need { fill: #2b2018; font-size: 23px; }
.need.two-digits { font-size: 18px; translate: -1.5px -1.5px; }
.burst { fill: var(--alarm); stroke: white; stroke-width: 2; }
.exclamation { fill: white; font-size: 23px; }

.trembling { animation: tremble 140ms 14 alternate; }

@keyframes tremble {
  from { rotate: -4deg; }
  to { rotate: 4deg; }
}
