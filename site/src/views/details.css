.outcomes {
  display: grid;
  grid-template-columns: repeat(auto-fill, minmax(4.9rem, 1fr));
  gap: 0.3rem;
  margin: 0;
  padding: 0;
  list-style: none;
  --millet-height: 6.8rem;
}

.outcomes li {
  display: grid;
  justify-items: center;
  align-content: start;
  margin: 0;
  padding: 0.4rem 0.2rem;
  border-radius: var(--radius);
  text-align: center;
}

.outcomes .on-target {
  background: var(--gold-wash);
  outline: 2px solid var(--gold);
  outline-offset: -2px;
}

.outcomes b, .percent.alone {
  max-width: 100%;
  font: 700 1.15rem var(--font-heading);
  color: var(--foreground);
  overflow-wrap: anywhere;
}

.percent { font-size: 0.8rem; color: var(--muted-foreground); }

/* Each word has a line. If it broke anywhere, as a list item does, it would be one letter wide. */
.outcomes small {
  width: min-content;
  overflow-wrap: normal;
  word-spacing: 4rem;
  margin-top: 0.2rem;
  line-height: 1.2;
}

.outcomes b.long { font-size: 0.85rem; }
.outcomes:has(b.long) { grid-template-columns: repeat(auto-fill, minmax(7.5rem, 1fr)); }
.sum { display: block; font-variant-numeric: tabular-nums; color: var(--foreground); }
.exact { display: block; max-height: 18rem; overflow: auto; font-size: 0.85rem; }
.exact dd { margin: 0 0 0.4rem; font-family: ui-monospace, monospace; overflow-wrap: anywhere; }

/* The row would scroll with no sign that it does, so on a phone it closes up, and wraps if need be. */
@media (max-width: 36rem) {
  .panel :global([role="tablist"]) { flex-wrap: wrap; gap: 0 0.9rem; }
  .panel :global([role="tab"]) { font-size: 0.85rem; }
}
