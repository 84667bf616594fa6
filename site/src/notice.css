.notice { display: flex; align-items: center; justify-content: space-between; gap: 12px; margin-bottom: 10px; }
p { margin: 0; }
button { flex: none; }
