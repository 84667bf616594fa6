.notice { display: flex; align-items: center; justify-content: space-between; gap: 12px; margin-bottom: 10px; }
/* A damaged save can have hundreds of houses to name. */
p { max-height: 30dvh; margin: 0; overflow-y: auto; }
button { flex: none; }
