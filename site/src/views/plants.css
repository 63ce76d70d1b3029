.plant-card { display: flex; gap: 0.75rem; align-items: end; --millet-height: 7rem; }
.plant-card > div { flex: 1; min-width: 0; align-self: start; }
.plant-card.resting :global(.millet) { opacity: 0.45; }

.gene {
  display: grid;
  grid-template-columns: 1.6rem 1fr 3.5rem;
  gap: 0.4rem;
  align-items: center;
  margin: 0.2rem 0 0;
  font-size: 0.875rem;
}

.gene.danger { grid-template-columns: 1.6rem 1fr; }
.gene code { padding: 0; background: none; border: 0; font-weight: 700; font-size: 0.95em; }
.bar { display: flex; gap: 1px; height: 0.55rem; border-radius: 1rem; overflow: hidden; }

/* A makeup that's still possible stays visible, however unlikely it is. */
.bar i { min-width: 3px; }
[data-makeup="pure_dominant"] { background: light-dark(#cfc8b4, #5d5a4d); }
[data-makeup="carrier"] { background: var(--gold); }
[data-makeup="pure_hidden"] { background: light-dark(#7a4a8c, #b98bcb); }

.legend {
  display: flex;
  flex-wrap: wrap;
  gap: 0.1rem 0.8rem;
  font-size: 0.75rem;
  color: var(--muted-foreground);
}

.legend i {
  display: inline-block;
  width: 0.6rem;
  height: 0.6rem;
  margin-inline-end: 0.3rem;
  border-radius: 50%;
}

.questions { display: flex; flex-wrap: wrap; gap: 0 0.9rem; margin-top: 0.3rem; }
.questions .link { font-size: 0.85rem; }
