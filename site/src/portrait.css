.portrait { display: block; width: 100%; user-select: none; filter: drop-shadow(0 4px 8px #0003); }

text { font-family: var(--font-heading); font-weight: 700; text-anchor: middle; fill: #3a2a22; }

/* A click on a head, or on a coat that's being worn, goes through to the cousin behind it. */
.heads, .coat:not(.hung) { pointer-events: none; }
.sitter, .hung { cursor: pointer; }
.spotlight { fill: #fff8d8; opacity: 0; filter: blur(7px); transition: opacity 200ms; }
.sitter:hover .spotlight { opacity: 0.4; }
.sitter.chosen .spotlight { opacity: 0.85; }
.sitter.chosen .plate rect { fill: #b5292f; stroke: #fffaf0; }
.sitter.chosen .plate text { fill: #fff; }
.hung:hover, .coat.chosen { filter: drop-shadow(0 0 3px #fff) drop-shadow(0 0 7px #fff3a8); }

.dusk { fill: #1f3f78; opacity: 0; transition: opacity 500ms; }
.dusk.fallen { opacity: 0.5; }

.hanger { fill: none; stroke: #3f2923; stroke-width: 4; stroke-linecap: round; }
.tag circle { fill: #fffaf0; stroke: #3a2a22; stroke-width: 1.2; }
.tag text { font: 700 15px var(--font-sans); }
.plate rect { fill: #f3dfa6; stroke: #85622a; stroke-width: 2; }
.plate text { font-size: 18px; }

@media (max-width: 600px) {
  .tag { scale: 1.6; }
  .plate { scale: 1.6; translate: 0 -7px; }
}
