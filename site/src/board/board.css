#board { display: block; width: 100%; overflow: visible; user-select: none; -webkit-user-select: none; }

/* The routes fade during a panic, so that the line of sight stands out. So do the tags, unless it's paused. */
.markings { transition: opacity 200ms; }
.markings.faded { opacity: 0.15; }

#board :global(.screen), .walker { transition: translate 340ms ease-in-out, opacity 340ms, scale 340ms; }
.walker.outside { opacity: 0; scale: 0.6; }
.walker.next-in { opacity: 1; }

/* The handles lie under everything that moves, so that their outlines hide nothing. */
.actors { pointer-events: none; }
