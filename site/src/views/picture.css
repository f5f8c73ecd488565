.picture { display: grid; grid-area: picture; grid-template: minmax(0, 1fr) 15px / 14px 24px minmax(0, 1fr); margin: 0; color: var(--muted-foreground); font-size: 11px; line-height: 15px; }
.axis { color: var(--plate); }
.size { rotate: 180deg; text-align: center; writing-mode: vertical-rl; }
.levels { position: relative; }
.levels span { position: absolute; right: 4px; font-size: 10px; translate: 0 -50%; }
.times { display: flex; grid-column: 3; justify-content: space-between; }
svg { width: 100%; height: 100%; border-radius: 4px; background: var(--bench); }
path, polyline { fill: none; stroke-linejoin: round; vector-effect: non-scaling-stroke; }
path { stroke: var(--seam); }
.before { stroke: var(--before); stroke-width: 1.5; }
.signal { stroke: var(--tint); stroke-width: 2; }
