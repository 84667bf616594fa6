.neighborhood { display: grid; grid-template-columns: minmax(0, 1fr); gap: 14px; margin-top: 20px; }
h2 { margin: 0; font-size: 1.5rem; }
p { margin: 0; }

form { display: grid; grid-template-columns: minmax(0, 11rem) minmax(0, 8rem) auto; justify-content: start; align-items: end; gap: 6px 10px; max-width: none; }
.mistake { grid-column: 1 / -1; color: var(--primary-text); font-weight: 600; }
