.curve { width: 100%; max-height: 22rem; }
text { font-size: 11px; fill: var(--muted-foreground); }
.grid { stroke: var(--rule); }
.area { fill: var(--primary); opacity: 0.1; }
polyline { fill: none; stroke: var(--primary-text); stroke-width: 2.5; stroke-linejoin: round; }
line.wanted { stroke: var(--gold); stroke-width: 1.5; stroke-dasharray: 5 4; }
.drop { stroke: var(--primary-text); stroke-dasharray: 2 3; }
circle { fill: var(--primary-text); stroke: var(--sheet); stroke-width: 2; }

text.wanted, .mark {
  font-size: 13px;
  font-weight: 700;
  fill: var(--foreground);
  stroke: var(--sheet);
  stroke-width: 3;
  paint-order: stroke;
}

/* The drawing shrinks on a phone, so its words have to grow. */
@media (max-width: 36rem) {
  text { font-size: 15px; }
  text.wanted, .mark { font-size: 18px; }
}
