.doorplate { display: flex; flex-wrap: wrap; align-items: center; gap: 0 12px; }
button { display: inline-flex; align-items: center; gap: 4px; min-height: 24px; }
.copied { color: var(--muted-foreground); overflow-wrap: anywhere; }
