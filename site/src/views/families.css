.family-card { display: grid; gap: 0.35rem; font-size: 0.875rem; }
.family-card > .link { justify-self: start; font-size: inherit; }
.tallies { display: flex; flex-wrap: wrap; gap: 0.3rem; }
.tally { padding: 0.1rem 0.55rem; border-radius: 1rem; background: var(--paper); }
.absence, .totals { padding-inline-start: 0.6rem; border-inline-start: 3px solid var(--gold); }
.under-way .link { font-size: inherit; }
