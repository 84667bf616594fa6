.doorplate, .star-copier { display: flex; flex-wrap: wrap; align-items: center; gap: 0 12px; }
.doorplate button { display: inline-flex; align-items: center; gap: 4px; min-height: 24px; }
.copied { color: var(--muted-foreground); overflow-wrap: anywhere; }
.url { user-select: all; }

.star-copier { row-gap: 6px; margin-bottom: 8px; }
.star-copier button, .star-copier .url { border: 1px solid var(--rule); }
/* A link with stars would fill a phone's screen. The half line shows that there's more of it. */
.star-copier .url { display: block; max-height: 4.5lh; padding-inline: 6px; overflow-y: auto; background: var(--sheet); }
