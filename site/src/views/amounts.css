.count { font: 1.3rem / 1.25 var(--font-heading); }
.count strong { font-size: 2.6rem; color: var(--primary-text); }
.beside { white-space: nowrap; }
