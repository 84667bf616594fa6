/* The portrait gives up width so that it and the cards fit in the window together. */
.page {
  --stage-width: clamp(730px, (100dvh - 300px) * 1000 / 570, 1280px);
  max-width: calc(var(--stage-width) + 440px);
  margin: 0 auto;
  padding: 0 20px calc(20px + var(--warning-height));
}

header { display: flex; align-items: center; justify-content: space-between; min-height: 52px; }
h1 { margin: 0; color: var(--primary-text); font-size: 1.6rem; font-style: italic; }
h2 { margin: 0; font-size: 1.2rem; }
p { margin: 0; }
.tools { display: flex; }

main {
  display: grid;
  grid-template-columns: minmax(0, 1fr) 380px;
  align-items: start;
  gap: 20px;
}

.charts { container-type: inline-size; }
.side, .sheet { display: grid; gap: 10px; }
.side { font-size: 0.875rem; }
.sheet { padding: 12px 14px 14px; border: 1px solid var(--rule); border-radius: var(--radius); background: var(--sheet); outline: none; }

.title { display: flex; align-items: baseline; justify-content: space-between; }
.purse { font-weight: 600; }
.purse.over, .aim b { color: var(--primary-text); }
.goal p { line-height: 1.35; }
.blurb { color: var(--muted-foreground); font-style: italic; }

@media (max-width: 1060px) {
  .page { padding-inline: 10px; }
  main { display: flex; flex-direction: column; align-items: stretch; gap: 10px; max-width: 760px; margin: 0 auto; }
  .stage, .side { display: contents; }
  .charts { order: 1; }
  .years { order: 2; }
}

@media (max-width: 840px) {
  h1 { font-size: 1.15rem; }
  .tools button { padding-inline: 9px; }
  .word { display: none; }
}

/* On a phone the portrait stays in sight, so that a move can be watched from its button. */
@media (max-width: 600px) and (min-height: 600px) {
  .picture { position: sticky; top: 0; z-index: 1; padding: 4px 0; background: var(--paper); }

  /* The goal is as wide as the portrait, so this is the portrait's height. */
  .goal { container-type: inline-size; --portrait-cover: calc(100cqw * 570 / 1000 + 8px); }
}
