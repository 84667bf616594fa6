.arrows { pointer-events: none; }
.halo, .shaft { fill: none; stroke-linecap: round; }
.halo { stroke: #fffaf0; stroke-width: 10; }
.shaft { stroke: var(--cloth-dark); stroke-width: 4; stroke-dasharray: 7 8; animation: stitch 900ms linear infinite; }
.tip { fill: var(--cloth-dark); stroke: #fffaf0; stroke-width: 2; }
.pill rect { fill: #fffaf0; stroke: var(--cloth-dark); stroke-width: 2; }
.pill text { font: 700 18px var(--font-sans); fill: #3a2a22; text-anchor: middle; }

@keyframes stitch { to { stroke-dashoffset: -15; } }

@media (max-width: 600px) { .pill { scale: 1.3; } }
@media (prefers-reduced-motion: reduce) { .shaft { animation: none; } }
