header { display: flex; align-items: baseline; justify-content: space-between; }
h2 { margin: 0; font-size: 1.4rem; }
p { margin: 0; }
small, .need { color: var(--muted-foreground); }
.need { margin-top: -8px; }
.chilly { color: var(--frost); font-weight: 600; }

.prompt, .refusal {
  padding: 18px 14px;
  border: 1px dashed var(--rule);
  border-radius: var(--radius);
  text-align: center;
}
.prompt { color: var(--muted-foreground); }
.refusal { border-color: var(--primary-text); color: var(--primary-text); font-weight: 600; }

.lines { display: grid; gap: 3px; margin: 0; padding: 8px 0; border-top: 1px solid var(--rule); list-style: none; }
.lines li { display: flex; align-items: center; gap: 8px; margin: 0; line-height: 1.25; }
.aside { display: block; font-size: 0.75rem; }

.outlook {
  padding: 7px 10px;
  border-radius: var(--radius);
  background: light-dark(#e3f0dc, #243826);
  color: light-dark(#22532c, #b5e0b0);
  font-weight: 600;
  line-height: 1.3;
}
.outlook.bad { background: light-dark(#dfecfa, #1d3148); color: var(--frost); }

/* A long chain mustn't push the outlook or the button out of the window. */
.decision { display: grid; gap: 8px; margin: -8px 0; padding-bottom: 8px; background: var(--sheet); }
.decision.ready { position: sticky; bottom: var(--warning-height); box-shadow: 0 -5px 6px var(--sheet); }
.go { min-height: 44px; font-size: 1rem; }
