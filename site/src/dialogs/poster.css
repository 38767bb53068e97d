.poster { width: min(44rem, 100vw - 1.5rem); max-width: none; color: var(--ink); background: var(--paper) }
.top { display: flex; align-items: center; justify-content: space-between }
h2 { margin: 0; font: 700 1.5rem var(--font-heading) }
