.help { width: min(760px, 94vw); max-width: none; background: var(--sheet); }
header { display: flex; align-items: baseline; justify-content: space-between; }
h2 { margin: 0; font-size: 1.5rem; }
h3 { margin: 0 0 2px; color: var(--primary-text); font-size: 1.15rem; }
p { margin: 0; color: var(--foreground); }
.topics { display: grid; grid-template-columns: repeat(auto-fit, minmax(250px, 1fr)); gap: 16px 28px; margin-top: 16px; }
