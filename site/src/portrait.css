.portrait { display: block; width: 100%; user-select: none; filter: drop-shadow(0 4px 8px #0003); }

text { font-family: var(--font-heading); font-weight: 700; text-anchor: middle; fill: #3a2a22; }

.hanger { fill: none; stroke: #3f2923; stroke-width: 4; stroke-linecap: round; }
.tag circle { fill: #fffaf0; stroke: #3a2a22; stroke-width: 1.2; }
.tag text { font: 700 15px var(--font-sans); }
.plate rect { fill: #f3dfa6; stroke: #85622a; stroke-width: 2; }
.plate text { font-size: 18px; }

@media (max-width: 600px) {
  .tag { scale: 1.6; }
  .plate { scale: 1.6; translate: 0 -7px; }
}
