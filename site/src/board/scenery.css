.wall { fill: #27463d; }
.skirting { fill: #f0e5ca; stroke: #1a322b; stroke-width: 14; stroke-linejoin: round; }
.tile-0 { fill: #fbf4e2; }
.tile-1 { fill: #f0e5ca; }
.mat { fill: #d2b078; stroke: #b38f55; stroke-width: 3; stroke-dasharray: 3 3; }
.shade { fill: #3a281426; }

.stand { fill: #ecd48d; stroke: #c39a35; stroke-width: 3; }
.socket { fill: #96721f; }

.rack { fill: #6b4a32; }
.rack-back { fill: #412c1e; }
.goods-0 { fill: #a5644b; }
.goods-1 { fill: #ae8f4e; }
.goods-2 { fill: #6f8459; }
.goods-3 { fill: #8f7360; }
.goods-label { fill: #f5e9cd66; }

.brass { fill: #dbb553; stroke: #96721f; stroke-width: 2; stroke-linejoin: round; }
.till-keys { stroke: #523c14; stroke-width: 6; stroke-linecap: round; stroke-dasharray: 0 10; }
