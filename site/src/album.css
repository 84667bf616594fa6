.album { width: min(980px, 94vw); max-width: none; background: var(--paper); }
header { display: flex; align-items: baseline; justify-content: space-between; }
h2 { margin: 0; font-size: 1.5rem; }
.total { color: var(--muted-foreground); }

.photos { display: grid; grid-template-columns: repeat(auto-fill, minmax(min(200px, 44%), 1fr)); gap: 18px; padding: 6px 0; }
.photo {
  display: grid;
  align-content: start;
  gap: 3px;
  height: auto;
  padding: 8px;
  border-radius: 3px;
  background: var(--sheet);
  box-shadow: 0 2px 6px #0004;
  text-align: start;
  white-space: normal;
  rotate: -1deg;
  transition: rotate 150ms, scale 150ms;
}
.photo:nth-child(even) { rotate: 1deg; }
.photo:hover { rotate: 0deg; scale: 1.03; }
.photo[aria-current="true"] { box-shadow: 0 0 0 3px var(--primary-text); }
.photo svg { width: 100%; height: auto; }
.photo b { font-family: var(--font-heading); font-size: 1rem; line-height: 1.2; }
.facts { display: flex; flex-wrap: wrap; align-items: center; justify-content: space-between; font-size: 1.15rem; }
.facts small { color: var(--muted-foreground); font-size: 0.8rem; }

/* The look takes the open photo out of forced colors, and gives it text that only suits Highlight. */
@media (forced-colors: active) {
  .photo[aria-current="true"] { forced-color-adjust: auto; padding: 5px; border: 4px solid Highlight; color: ButtonText; }
}
