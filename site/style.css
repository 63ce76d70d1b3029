@import "stet/look";

@palette { color: #3f6b35; gray: warm }

:root {
  --radius: 0.6rem;
  --font-size: 15px;
  --font-heading: "Iowan Old Style", "Palatino Linotype", Palatino, Charter, Georgia, serif;
  --paper: light-dark(#f6f1e3, #171611);
  --sheet: light-dark(#fffdf7, #211f19);
  --rule: light-dark(#e4dcc6, #39362b);
  --gold: light-dark(#dd9f1f, #e5b041);
  --gold-wash: light-dark(#fbefcb, #3a3018);
  --green-wash: light-dark(#eaf1db, #232d1d);
}

body { background: var(--paper); }
p { margin: 0; }
p, li { overflow-wrap: anywhere; }
h1, h2, h3 { margin: 0; font-family: var(--font-heading); overflow-wrap: anywhere; }

.page { max-width: 78rem; margin-inline: auto; padding: 1.25rem clamp(0.75rem, 3vw, 2rem) 3rem; }

main { display: grid; grid-template-columns: minmax(0, 1fr) 25rem; gap: 1rem; align-items: start; }
.counsel, .notebook { display: grid; grid-template-columns: minmax(0, 1fr); gap: 1rem; }

.panel {
  display: grid;
  grid-template-columns: minmax(0, 1fr);
  gap: 0.75rem;
  padding: 1.1rem 1.25rem;
  background: var(--sheet);
  border: 1px solid var(--rule);
  border-radius: 0.9rem;
}

.panel header { display: flex; gap: 0.5rem; justify-content: space-between; align-items: start; }
.panel > header { flex-wrap: wrap; align-items: center; }
.panel h2 { font-size: 1.25rem; }
.panel h3 { font-size: 1.05rem; }
.panel hgroup { gap: 0; }
.panel hgroup p, .note { margin: 0; font-size: 0.85rem; color: var(--muted-foreground); }

.cards { margin: 0; padding: 0; list-style: none; }
.cards > li { margin: 0; padding-block: 0.7rem; border-top: 1px solid var(--rule); }

/* Figures that are out of date fade, once the wait is long enough to notice. */
.stale :is(.counsel > :is(.panel, .warning), .gene, .absence) { opacity: 0.35; transition: opacity 0.2s; }

.working {
  position: fixed;
  z-index: 2;
  inset: 1rem 1rem auto;
  width: fit-content;
  margin-inline: auto;
  display: flex;
  gap: 0.6rem;
  align-items: center;
  padding: 0.6rem 1rem;
  border: 1px solid var(--rule);
  border-radius: 1.5rem;
  background: var(--sheet);
  box-shadow: 0 4px 16px rgb(0 0 0 / 0.15);
  pointer-events: none;
  animation: appear 0.2s 0.2s backwards;
}

@keyframes appear { from { opacity: 0; } }

.actions { display: flex; flex: none; }

.form-dialog { width: min(30rem, 100vw - 1.5rem); }
.form-dialog h2 { font-size: 1.4rem; }
.side-by-side { display: grid; grid-template-columns: repeat(2, minmax(0, 1fr)); gap: 0.75rem; }

@media (max-width: 62rem) {
  main { grid-template-columns: minmax(0, 1fr); }

  /* In one column, the notebook comes before the long table. */
  .counsel, .notebook { display: contents; }
  .comparison, .family-tree { order: 1; }
}

@media (max-width: 36rem) {
  .panel { padding: 0.9rem; }
}
