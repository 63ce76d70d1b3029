.masthead {
  display: flex;
  flex-wrap: wrap;
  gap: 0.5rem 1rem;
  justify-content: space-between;
  align-items: center;
  margin-bottom: 1rem;
}

.masthead h1 { font-size: clamp(1.6rem, 4vw, 2.1rem); }
.tools { display: flex; flex-wrap: wrap; gap: 0.2rem; }

.banner {
  margin-bottom: 1rem;
  padding-inline-start: 0.7rem;
  border-inline-start: 3px solid var(--gold);
  font-size: 0.9rem;
}

.banner .link { font-size: inherit; }
