.look-first {
  display: flex;
  flex-wrap: wrap;
  gap: 0.5rem 1rem;
  align-items: center;
  padding: 0.6rem 0.8rem;
  border-inline-start: 3px solid var(--gold);
  border-radius: var(--radius);
  background: var(--sheet);
}

.look-first p { flex: 1 1 18rem; }
.look-first button { max-width: 100%; height: auto; white-space: normal; overflow-wrap: anywhere; }

.seasons {
  display: grid;
  grid-template-columns: repeat(auto-fit, minmax(14rem, 1fr));
  gap: 0.5rem;
  margin: 0;
  padding: 0;
  list-style: none;
}

.seasons li {
  margin: 0;
  padding: 0.6rem 0.8rem;
  border-radius: var(--radius);
  background: var(--sheet);
}
