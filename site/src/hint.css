.hint {
  display: flex;
  align-items: center;
  gap: 10px;
  margin-top: 6px;
  padding: 6px 10px;
  border-radius: var(--radius);
  background: light-dark(#fbe9c0, #4d3a1c);
}
svg { flex: none; width: 40px; }
p { margin: 0; line-height: 1.3; }
