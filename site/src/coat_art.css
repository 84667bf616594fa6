.coat-art { stroke-linecap: round; stroke-linejoin: round; }

.cloth { fill: var(--cloth); stroke: var(--cloth-dark); stroke-width: 2; }
.weave { fill: none; stroke: var(--cloth-light); stroke-width: 3; opacity: 0.6; }
.color-purple .weave { stroke-width: 6; }
.seam, .fray { fill: none; stroke: var(--cloth-dark); stroke-width: 2.2; }
.trim { fill: none; stroke: var(--cloth-dark); stroke-width: 7; }
.collar { fill: var(--cloth-dark); stroke: var(--cloth-dark); stroke-width: 3; }
.buttons { stroke: #f7ecd4; stroke-width: 6; }
.patch { fill: #f0dcb4; stroke: #6b4a2c; stroke-width: 1.6; stroke-dasharray: 2 3.5; }
.holes { fill: #ece2cf; stroke: #2e1f1c; stroke-width: 2; }

/* Grandmother's coat has fur and brass buttons. */
.color-red .trim { stroke: #fffaf0; stroke-width: 11; }
.color-red .collar { fill: #fffaf0; stroke: #fffaf0; stroke-width: 7; }
.color-red .buttons { stroke: #ffd45e; stroke-width: 8; }
.color-red .weave { stroke: var(--cloth-dark); stroke-width: 7; opacity: 1; }

.coat-icon { width: 2rem; height: 2rem; flex: none; }
