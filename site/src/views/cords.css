.cords { position: absolute; width: 1px; max-width: none; height: 1px; overflow: visible; pointer-events: none; }
path, polyline { fill: none; stroke: var(--tint); stroke-linejoin: round; }
.sleeve { stroke: color-mix(in oklab, var(--tint) 18%, var(--bench)); stroke-opacity: 0.8; stroke-width: 13; }
.core { stroke-opacity: 0.25; stroke-width: 1; }
.waveform { stroke-width: 26; }
.plug { fill: var(--tint); stroke: var(--ink); stroke-width: 2; }
.delay rect { fill: var(--bench); stroke: var(--tint); stroke-width: 1.5; }
.delay text { fill: var(--plate); font-size: 12px; font-weight: 600; text-anchor: middle; }
.dead .core { stroke: var(--alarm); stroke-dasharray: 3 9; stroke-opacity: 1; stroke-width: 9; }

/* The cord that's in the close look glows, and so does one that Tab has reached. */
.cord { outline: none; }
.halo { display: none; stroke-linecap: round; stroke-opacity: 0.35; stroke-width: 38; }
.chosen .halo, .cord:focus-visible .halo { display: inline; }
.cord:focus-visible .halo { stroke: white; }
.chosen .plug, .chosen .waveform { stroke: white; }
