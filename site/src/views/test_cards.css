.tests {
  display: grid;
  grid-template-columns: repeat(auto-fit, minmax(min(14rem, 100%), 1fr));
  gap: 0.5rem;
  margin: 0;
  padding: 0;
  list-style: none;
}

.tests li {
  display: flex;
  flex-direction: column;
  gap: 0.4rem;
  align-items: start;
  margin: 0;
  padding: 0.8rem;
  border-radius: var(--radius);
  background: var(--sheet);
}

.tests button {
  max-width: 100%;
  height: auto;
  margin-top: auto;
  padding-block: 0.35rem;
  white-space: normal;
  overflow-wrap: anywhere;
}
