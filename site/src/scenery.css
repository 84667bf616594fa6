.sign { font: 700 17px var(--font-heading); letter-spacing: 2px; fill: #34454f; text-anchor: middle; }

.busy circle { animation: froth 360ms ease-in-out infinite alternate; }
.busy circle:nth-child(even) { animation-delay: -360ms; }

@keyframes froth { to { translate: 0 -8px; } }

@media (prefers-reduced-motion: reduce) { .busy circle { animation: none; } }
