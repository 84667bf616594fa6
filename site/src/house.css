.sign { font: 700 17px var(--font-heading); letter-spacing: 2px; fill: #34454f; text-anchor: middle; }
