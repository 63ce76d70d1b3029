.millet { display: block; height: var(--millet-height, 6rem); aspect-ratio: 64 / 132; flex: none; }
path { stroke-linecap: round; }
.soil { fill: light-dark(#d9c7a3, #4a3f2c); }
.stem { stroke: light-dark(#4d7c3a, #7fae63); stroke-width: 2.4; }
.stem.unsure { stroke-dasharray: 2 5; }
.leaf { fill: light-dark(#5b9145, #6fa456); }
.ripe .leaf { fill: light-dark(#a3a83c, #b2b54f); }
.ripe .stem { stroke: light-dark(#8a8f33, #a6aa4c); }
.head { fill: #b98a4e; }
.head.golden { fill: #eab224; }
.head.gray { fill: #8f96a0; }
.grains { stroke: rgb(60 35 0 / 0.3); stroke-width: 1.8; stroke-dasharray: 0 4; }
.bristle { stroke: light-dark(#8c3f2b, #e39a7e); stroke-width: 1; fill: none; }
.bird { fill: light-dark(#4b4640, #cfc7bb); }
.sun { fill: #eda31b; }
.rays { stroke: #eda31b; stroke-width: 1.2; }
