.choices { display: grid; grid-template-columns: 2.5rem 1fr; align-items: center; }
.choices + .choices { margin-top: 6px; }
.label { margin: 0; color: var(--muted-foreground); font-size: 0.8125rem; }
.options { display: flex; flex-wrap: wrap; gap: 4px; }
.options:has(.tile) { display: grid; grid-template-columns: repeat(auto-fill, minmax(55px, 1fr)); }

button { flex: 1; gap: 4px; padding-inline: 4px; border: 1px solid var(--rule); background: transparent; color: var(--foreground); }
button:hover { background: var(--paper); }
button[aria-pressed="true"] {
  border-color: var(--primary-text);
  background: light-dark(#fbe9c0, #4d3a1c);
  box-shadow: 0 0 0 1px var(--primary-text);
}

.tile { flex-direction: column; gap: 1px; height: auto; padding: 5px 0; font-size: 0.6875rem; line-height: 1.2; }
.tile small { color: var(--muted-foreground); font-size: 0.6875rem; }

/* A cousin who'd refuse the coat is struck out and badged, but can still be asked why. */
.cousin-choice { position: relative; }
.refusing { border-style: dashed; border-color: var(--muted-foreground); }
.refusing .name { text-decoration: line-through; }
.mark { position: absolute; top: -6px; right: -3px; display: flex; border-radius: 50%; background: var(--sheet); color: var(--primary-text); }
