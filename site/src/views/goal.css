.panel.goal {
  grid-column: 1 / -1;
  display: flex;
  flex-wrap: wrap;
  gap: 0.75rem 1.25rem;
  align-items: end;
  padding-block: 0.8rem;
  --millet-height: 6.2rem;
}

.wishes { flex: 1 1 14rem; display: grid; gap: 0.4rem; }
.breed-true { justify-self: start; margin-top: 0.2rem; font-weight: 500; }
.limits { display: flex; flex-wrap: wrap; gap: 0.5rem 1.25rem; align-items: end; }
.limits label, .picker { display: grid; gap: 0.2rem; font-size: 0.85rem; font-weight: 500; }
.limits input[type="range"] { width: 9rem; height: 2.1rem; margin: 0; }
.limits output { font-weight: 700; color: var(--primary-text); }
.limits .input { padding-inline-end: 0.6rem; font-weight: 400; }
.room .input { width: 9rem; }
.survival .input { width: 7rem; }
.picker { justify-items: start; }

.picker button[aria-pressed="true"] {
  background: var(--primary);
  color: var(--primary-foreground);
}

@media (max-width: 36rem) {
  .panel.goal > :global(.millet) { display: none; }
}
