.hint { fill: #ffc21a; filter: drop-shadow(0 0 2px #2b2018) drop-shadow(0 2px 2px #2b201888); }
line { stroke: #ffc21a; stroke-width: 9; }
