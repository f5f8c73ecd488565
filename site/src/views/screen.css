.screen { display: block; width: 152px; height: 64px; border-radius: 6px; background: var(--bench); }
path { stroke: var(--alarm); stroke-dasharray: 3 3; stroke-opacity: 0.7; }
text { fill: var(--alarm); font-size: 9px; text-anchor: end; }
polyline { fill: none; stroke: var(--plate); stroke-linejoin: round; stroke-width: 1.5; }
