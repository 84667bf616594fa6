.posed { transition: transform 480ms cubic-bezier(0.45, 0, 0.25, 1.12); }

.eyes, .line, .glasses { fill: none; stroke: #2e1f1c; stroke-linecap: round; stroke-linejoin: round; }
.eyes { stroke-width: 6; }
.line { stroke-width: 2.4; }
.glasses { stroke-width: 1.8; fill: #fff3; }

.cheek { fill: #f0707055; transition: fill 400ms; }
.cold .cheek { fill: #5aa7f0aa; }
.cold { animation: shiver 2.4s linear infinite; }

@keyframes shiver {
  0%, 24%, 100% { translate: 0; }
  3%, 9%, 15%, 21% { translate: -1.6px; }
  6%, 12%, 18% { translate: 1.6px; }
}

@media (prefers-reduced-motion: reduce) {
  .posed { transition: none; }
  .cold { animation: none; }
}
