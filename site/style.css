@import "stet/look";

@palette { color: #b5292f; gray: warm }

:root {
  --font-heading: "Iowan Old Style", "Palatino Linotype", Palatino, Georgia, "Liberation Serif", serif;
  --radius: 10px;
  --paper: light-dark(#f4ecdd, #221c1a);
  --sheet: light-dark(#fffcf5, #2e2724);
  --rule: light-dark(#dfd2bb, #4b403a);
  --frost: light-dark(#1c62a8, #8fc4f7);
  --warning-height: 0px;
}

/* The page keeps clear of the warning at the foot of the window. */
:root:has(.save-warning) { --warning-height: 3.5rem; }

h1, h2, h3 { font-family: var(--font-heading); letter-spacing: 0; }
html, body { background: var(--paper); }

/* Anything that shows a coat's color takes it from one of these. */
.color-red { --cloth: #c9262e; --cloth-dark: #8a161d; --cloth-light: #f08a84; }
.color-blue { --cloth: #3572b8; --cloth-dark: #204a7e; --cloth-light: #cfe3fa; }
.color-green { --cloth: #3a8553; --cloth-dark: #215635; --cloth-light: #a9d8a4; }
.color-yellow { --cloth: #f0bd2e; --cloth-dark: #ab7d0e; --cloth-light: #fff3bf; }
.color-purple { --cloth: #8853ab; --cloth-dark: #583073; --cloth-light: #e3c9f4; }
.color-brown { --cloth: #86573a; --cloth-dark: #53331f; --cloth-light: #c59a72; }
