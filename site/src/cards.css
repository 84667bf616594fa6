.cards {
  display: grid;
  grid-template-columns: repeat(5, minmax(0, 1fr));
  gap: 8px;
  margin: 10px 0 0;
  padding: 0;
  list-style: none;
}

.cousin {
  margin: 0;
  padding: 8px 0.7em;
  border: 1px solid var(--rule);
  border-top: 4px solid var(--cloth);
  border-radius: var(--radius);
  background: var(--sheet);
  font-size: clamp(0.66rem, 1.52cqw, 0.95rem);
  line-height: 1.4;
}

header, .wearing { display: flex; flex-wrap: wrap; align-items: baseline; justify-content: space-between; }
h2 { margin: 0; font-size: 1.15rem; }
p { margin: 0; }
small { font-size: 1em; color: var(--muted-foreground); }
.chilly { color: var(--frost); font-weight: 700; }
.chilly :global(svg) { margin-right: 2px; }

.chart { display: block; width: 100%; max-height: 116px; margin-bottom: 4px; }
.chart text { text-anchor: middle; fill: var(--muted-foreground); }
.chart rect { fill: none; stroke: var(--muted-foreground); stroke-dasharray: 2 2; }
.chart .axis { font-size: 10px; text-anchor: start; }
.size { font-size: 12px; }
.date { font-size: 9.5px; }
.warm rect { fill: var(--cloth); stroke: var(--cloth-dark); stroke-dasharray: none; }
.past rect { fill: var(--rule); stroke: none; }
.now text { fill: var(--foreground); font-weight: 800; }
.now:not(.warm) rect { fill: #5aa7f033; stroke: var(--frost); stroke-width: 1.5; }

.swatch { white-space: nowrap; }
.swatch::before {
  content: "";
  display: inline-block;
  width: 0.7em;
  height: 0.7em;
  margin-right: 0.2em;
  border-radius: 50%;
  background: var(--cloth);
}

@media (max-width: 720px) {
  .cards { grid-template-columns: 1fr; }
  .cousin { display: grid; grid-template-columns: 1fr 46%; column-gap: 14px; font-size: 0.8125rem; align-items: center; }
  .chart { grid-area: 1 / 2 / 4 / 3; max-height: 92px; margin: 0; }
}
