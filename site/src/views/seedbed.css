.bed {
  display: flex;
  flex-wrap: wrap;
  justify-content: center;
  padding: 0.6rem;
  border-radius: var(--radius);
  background: var(--paper);
  --millet-height: 5.6rem;
}

.bed span { transform-origin: bottom; animation: grow 0.45s ease-out backwards; }

.bed .looks-right { border-radius: 2rem 2rem 0.4rem 0.4rem; background: var(--gold-wash); }
.bed .looks-right:not(.hit) { outline: 1px dashed var(--gold); outline-offset: -1px; }
.bed .hit { box-shadow: inset 0 0 0 2px var(--gold); }

@keyframes grow { from { transform: scale(0.3, 0); } }

@media (prefers-reduced-motion: reduce) {
  .bed span { animation: none; }
}
