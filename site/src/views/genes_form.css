.side-by-side { min-height: 2.3rem; align-items: center; }
