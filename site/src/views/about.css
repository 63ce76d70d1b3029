.about { margin-top: 2rem; font-size: 0.85rem; color: var(--muted-foreground); }
h2 { margin-bottom: 0.5rem; font-size: 1.1rem; color: var(--foreground); }
b { color: var(--foreground); }

.about div {
  display: grid;
  grid-template-columns: repeat(auto-fit, minmax(15rem, 1fr));
  gap: 0.75rem 1.5rem;
}
