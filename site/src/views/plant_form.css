.looks {
  display: flex;
  justify-content: space-between;
  align-items: end;
  gap: 1rem;
  --gap: 0.5rem;
  --millet-height: 10rem;
}
