.ending { display: grid; gap: 12px; padding: 18px 4px 6px; text-align: center; }
h2 { margin: 0; font-size: 1.6rem; }
p { margin: 0; }
button { min-height: 44px; font-size: 1rem; }
.ending :global(.stars) { font-size: 3rem; }
