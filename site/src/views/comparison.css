.rivals { display: grid; grid-template-columns: repeat(auto-fit, minmax(13rem, 1fr)); gap: 0.5rem; }

.rival {
  display: grid;
  align-content: start;
  padding: 0.6rem 0.8rem;
  border-radius: var(--radius);
  background: var(--paper);
  overflow-wrap: anywhere;
}

.rival small { color: var(--muted-foreground); }
.rival b { font: 600 1.1rem var(--font-heading); }
.row-link { text-align: start; white-space: normal; overflow-wrap: anywhere; }

/* Two seasons' seedlings may take two lines, so that they don't push the chance out of sight. */
.comparison :global(td:nth-child(5)) { white-space: normal; }

/* A phone has no room for the rank or for each seedling's odds, which a tap shows anyway. */
@media (max-width: 36rem) {
  .comparison :global(tr > :is(:nth-child(1), :nth-child(4))) { display: none; }
  .comparison :global(tr > *) { padding-inline: 0.2rem; font-size: 0.8rem; }
}
