.hint {
  display: flex;
  align-items: center;
  gap: 10px;
  margin-top: 6px;
  padding: 6px 10px;
  border-radius: var(--radius);
  background: light-dark(#fbe9c0, #4d3a1c);
}
svg { flex: none; width: 40px; }
p { margin: 0; line-height: 1.3; }

/* What stays at the window's top or foot mustn't cover her words. */
p { scroll-margin-block: var(--portrait-cover, 0px) var(--warning-height); }
.hint { scroll-margin-block: calc(var(--portrait-cover, 0px) + 8px) calc(var(--warning-height) + 8px); }
