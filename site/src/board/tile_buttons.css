rect { fill: transparent; outline: none; -webkit-tap-highlight-color: transparent; }
rect:focus-visible { stroke: #f08c00; stroke-width: 8; }
