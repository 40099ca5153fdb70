svg { display: block; fill: currentColor; }
line { stroke: #46597a; shape-rendering: crispEdges; }
path { fill: none; stroke-linecap: round; }
text { font-size: 15px; text-anchor: middle; }

.staff { position: absolute; color: #a9b9d3; }
.clef { stroke: currentColor; stroke-width: 1.8; }
.stem { stroke: currentColor; }
.wave { stroke: var(--vibrato); stroke-width: 1.4; }

ellipse { stroke: currentColor; stroke-width: 1.5; rotate: -20deg; transform-box: fill-box; transform-origin: center; }
ellipse.long { fill: none; }
