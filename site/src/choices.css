.choices { display: grid; grid-template-columns: 2.5rem 1fr; align-items: center; }
.choices + .choices { margin-top: 6px; }
.label { margin: 0; color: var(--muted-foreground); font-size: 0.8125rem; }
.options { display: flex; flex-wrap: wrap; gap: 4px; }
.options:has(.tile) { display: grid; grid-template-columns: repeat(auto-fill, minmax(55px, 1fr)); }

button { flex: 1; gap: 4px; padding-inline: 4px; border: 1px solid var(--rule); background: transparent; color: var(--foreground); }
button:hover { background: var(--paper); }
button[aria-pressed="true"] {
  border-color: var(--primary-text);
  background: light-dark(#fbe9c0, #4d3a1c);
  box-shadow: 0 0 0 1px var(--primary-text);
}

.tile { flex-direction: column; gap: 1px; height: auto; padding: 5px 0; font-size: 0.6875rem; line-height: 1.2; }
.tile small { color: var(--muted-foreground); font-size: 0.6875rem; }

/* A cousin who'd refuse the coat is struck out and badged, but can still be asked why. */
.cousin-choice { position: relative; }
.refusing { border-style: dashed; border-color: var(--muted-foreground); }
.refusing .name { text-decoration: line-through; }
.mark { position: absolute; top: -6px; right: -3px; display: flex; border-radius: 50%; background: var(--sheet); color: var(--primary-text); }

/* Where the cards are below the move, each cousin's button has their facts, in line with the labels. */
.facts { display: none; }

@media (max-width: 1060px) {
  .cousins { align-items: start; }
  .cousins .label { display: grid; padding-top: 4px; }
  .cousin-choice { flex-direction: column; justify-content: start; gap: 0; min-width: 0; height: auto; padding: 3px 0; }
  .name { line-height: 1.25rem; }
  .facts { display: grid; font-size: 0.75rem; font-weight: 400; line-height: 0.9375rem; }
  .facts > :nth-child(3) { border-top: 1px solid var(--rule); }
  .label .facts > :nth-child(3) { border-color: transparent; }
}

/* On a phone the cousins go above the attic's coats, where the move's button can't cover them. */
@media (max-width: 600px) {
  .from-attic { display: flex; flex-direction: column-reverse; gap: 6px; }
  .from-attic .cousins { margin-top: 0; }
}

@media (max-width: 380px) {
  .facts { font-size: 0.625rem; }
}

/* The look takes a chosen tile out of forced colors, so its own have to be strong enough. */
@media (forced-colors: active) {
  .tile[aria-pressed="true"] small { color: inherit; }
}
