.ending { display: grid; gap: 12px; padding: 18px 4px 6px; text-align: center; }
h2 { margin: 0; font-size: 1.6rem; }
p { margin: 0; }
button { min-height: 44px; font-size: 1rem; }

.stars { color: var(--muted-foreground); line-height: 1; }
.ending .stars { font-size: 3rem; }
.earned { color: #e0a312; }
