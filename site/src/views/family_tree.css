.scroller { overflow-x: auto; }
.tree { display: block; max-width: none; margin-inline: auto; }
.descent { fill: none; stroke: var(--muted-foreground); stroke-width: 1.5; opacity: 0.7; }

/* A line that skips a generation shows through the plants that it passes, and isn't theirs. */
.descent.long { stroke-dasharray: 3 4; }
rect { fill: var(--paper); fill-opacity: 0.65; }
.paired rect { fill: var(--green-wash); stroke: var(--primary-text); stroke-width: 1.5; }
.resting .picture { opacity: 0.45; }
text { font-size: 12px; font-weight: 600; fill: var(--foreground); }
