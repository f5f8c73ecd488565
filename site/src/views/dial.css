.dial {
  position: relative;
  display: grid;
  align-content: start;
  justify-items: center;
  width: 54px;
  height: 74px;
  border-radius: 8px;
  line-height: 14px;
  white-space: nowrap;
  cursor: ns-resize;
}

.dial:has(:focus-visible) { outline: 2px solid var(--ink); }
svg { width: 40px; height: 40px; overflow: visible; }
circle { fill: var(--ink); }
.dial:hover circle { fill: #454a5c; }
.ring { fill: none; stroke: #0002; stroke-width: 3.5; }
.ring.lit { stroke: color-mix(in oklab, var(--tint), black 22%); }
.pointer { stroke: var(--plate); stroke-width: 2.5; stroke-linecap: round; }
.name { font-size: 12px; font-weight: 600; }
.value { color: var(--faint-ink); font-size: 11px; font-variant-numeric: tabular-nums; }
.dial.blamed circle { fill: #c62f2f; }
.dial.playing circle { fill: color-mix(in oklab, var(--tint), black 30%); }
