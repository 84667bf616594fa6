.flurry { pointer-events: none; animation: appear 400ms; }
circle { animation: fall linear infinite; }

@keyframes appear { from { opacity: 0; } }
@keyframes fall {
  0% { opacity: 0; }
  8%, 88% { opacity: 0.95; }
  50% { translate: 14px 190px; }
  100% { translate: -6px 380px; opacity: 0; }
}

@media (prefers-reduced-motion: reduce) { circle { display: none; } }
