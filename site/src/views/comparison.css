.rivals { display: grid; grid-template-columns: repeat(auto-fit, minmax(13rem, 1fr)); gap: 0.5rem; }
.rival { display: grid; align-content: start; padding: 0.6rem 0.8rem; border-radius: var(--radius); background: var(--paper); overflow-wrap: anywhere; }
.rival small { color: var(--muted-foreground); }
.rival b { font: 600 1.1rem var(--font-heading); }
.row-link { text-align: start; white-space: normal; }
