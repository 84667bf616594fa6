<svg xmlns="http://www.w3.org/2000/svg" viewBox="-70 -6 140 140">
  <path d="M-22 4Q-34 7-38 20L-64 92L-42 99L-33 70L-41 122Q0 132 41 122L33 70L42 99L64 92L38 20Q34 7 22 4z" fill="#c9262e"/>
  <path d="M0 13L-14-2L-29 7L-13 32zM0 13L14-2L29 7L13 32z" fill="#f3e6cc"/>
  <path d="M0 48v0M0 72v0M0 96v0" stroke="#ffd45e" stroke-width="14" stroke-linecap="round"/>
</svg>
