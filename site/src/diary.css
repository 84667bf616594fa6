.diary { margin: 0; padding: 0 4px; color: var(--muted-foreground); font-size: 0.8125rem; list-style: none; }
li { display: flex; align-items: baseline; gap: 10px; margin: 0; padding: 3px 0; line-height: 1.3; }
button { flex: none; font-family: var(--font-heading); font-weight: 700; }
