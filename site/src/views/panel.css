.panel.verdict {
  padding: 1.25rem 1.5rem;
  background: var(--green-wash);
  border-color: color-mix(in srgb, var(--primary) 30%, transparent);
}

.panel.verdict.short-of-it {
  background: var(--gold-wash);
  border-color: color-mix(in srgb, var(--gold) 45%, transparent);
}

.lead {
  display: flex;
  flex-wrap: wrap;
  gap: 0.5rem 1.5rem;
  align-items: center;
  justify-content: center;
}

.said { flex: 1 1 18rem; display: grid; gap: 0.3rem; }

.kicker {
  font-size: 0.75rem;
  font-weight: 700;
  letter-spacing: 0.08em;
  text-transform: uppercase;
  color: var(--primary-text);
}

.panel.verdict :global(h2) { font-size: clamp(1.5rem, 3vw, 1.95rem); line-height: 1.15; }
.looks-alone { font-size: 0.9rem; }
.scene { display: flex; align-items: center; gap: 0.3rem; --millet-height: 9.5rem; }
.scene :global(b) { font-size: 1.4rem; font-weight: 400; color: var(--muted-foreground); }
figure { display: grid; justify-items: center; margin: 0; width: 5rem; }

figcaption {
  max-width: 100%;
  overflow: hidden;
  text-overflow: ellipsis;
  white-space: nowrap;
  font-size: 0.8rem;
  font-weight: 600;
}

.aim {
  border-radius: 3rem 3rem 0.5rem 0.5rem;
  background: linear-gradient(color-mix(in srgb, var(--gold) 28%, transparent), transparent);
}

.remarks { margin: 0; padding-inline-start: 1.1rem; font-size: 0.9rem; }
.remarks li { margin: 0.1rem 0; }
.remarks:empty { display: none; }
.panel.verdict:focus { outline: none; }
