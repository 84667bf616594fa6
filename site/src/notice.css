.notice { display: flex; align-items: center; justify-content: space-between; gap: 12px; margin-bottom: 10px; }
/* A damaged save can have hundreds of houses to name. */
p { max-height: 30dvh; margin: 0; overflow-y: auto; }
button { flex: none; }

.save-warning { position: fixed; inset: auto 0 0; width: auto; max-width: none; margin: 0; padding: 0; border: 0; border-radius: 0; background: var(--sheet); }
.save-warning .notice { justify-content: center; min-height: var(--warning-height); margin: 0; padding-block: 0; border-top: 2px solid var(--primary-text); border-radius: 0; }
