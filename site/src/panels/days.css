.days { width: 50rem; max-width: calc(100vw - 1rem); }
header { display: flex; align-items: center; justify-content: space-between; }
h2 { margin: 0; font-size: 1.5rem; }
ol { display: grid; grid-template-columns: repeat(auto-fill, minmax(min(10rem, 40%), 1fr)); gap: 0.4rem; margin: 0; padding: 0; list-style: none; }
li { margin: 0; }

.day { display: grid; justify-items: start; gap: 0.2rem; width: 100%; padding: 0.5rem; border-radius: 12px; font-size: 0.9rem; text-align: left; }
.day:hover { background: var(--backdrop); }
.day[aria-current="true"] { box-shadow: inset 0 0 0 2px var(--sugar); }

.plan { width: 100%; height: auto; border: 3px solid #27463d; border-radius: 8px; background: #fbf4e2; }
rect { shape-rendering: crispEdges; }
.rack { fill: #8a6a4f; }
.poster { fill: #f6c644; }
.sugar { fill: var(--sugar); }
polyline { fill: none; stroke: var(--coat); stroke-width: 0.12; stroke-linecap: round; stroke-linejoin: round; }

.stars { display: inline-flex; gap: 0.1em; vertical-align: -0.12em; }
.star { width: 1.05em; height: 1.05em; color: #a39c8c; }
.star.earned { fill: #f6c644; color: #b98a10; }
