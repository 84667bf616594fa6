.neighborhood { display: grid; grid-template-columns: minmax(0, 1fr); gap: 14px; margin-top: 20px; }
h2 { margin: 0; font-size: 1.5rem; }
p { margin: 0; }

.streets { display: grid; grid-template-columns: repeat(auto-fit, minmax(min(250px, 100%), 1fr)); gap: 8px 18px; }
.street { display: flex; align-items: center; justify-content: space-between; gap: 8px; padding: 10px 12px; border: 1px solid var(--rule); border-radius: var(--radius); background: var(--sheet); }
h3 { margin: 0; font-size: 1.15rem; }
small { color: var(--muted-foreground); }
.street-stars, .all-won { color: var(--foreground); font-weight: 600; }

form { display: grid; grid-template-columns: minmax(0, 1fr) 6.75rem auto; align-items: end; gap: 6px 8px; max-width: 24rem; }
form button { align-self: end; }
form button, .street button { border: 1px solid var(--rule); }
.mistake { grid-column: 1 / -1; color: var(--primary-text); font-weight: 600; }

.played { display: grid; grid-template-columns: minmax(0, 1fr); gap: 8px; }
.played :global(th), .played :global(td) { padding-inline: 8px; }
.played [aria-current="true"] { font-weight: 700; }

@media (max-width: 360px) {
  form { grid-template-columns: minmax(0, 1fr) auto; }
  form label:first-child { grid-column: 1 / -1; }
}
