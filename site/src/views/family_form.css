label.input { display: flex; align-items: center; padding-inline-end: 0.6rem; font-weight: 400; }
