.stars { color: var(--muted-foreground); line-height: 1; }
.earned { color: #e0a312; }
