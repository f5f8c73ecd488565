.bars { display: grid; position: relative; grid-area: bars; margin: 0; color: var(--muted-foreground); font-size: 11px; line-height: 13px; }
p { margin: auto; }
figcaption { position: absolute; top: 2px; right: 6px; color: var(--plate); }
ol { display: flex; margin: 0; padding: 0; list-style: none; }
li { display: flex; flex: 1; flex-direction: column; margin: 0; font-variant-numeric: tabular-nums; text-align: center; }
b { color: var(--plate); }
span.signal { color: var(--tint); }
.well { display: flex; flex: 1; align-items: end; justify-content: center; gap: 1px; min-height: 0; margin-bottom: 2px; background: var(--bench); }
.well div { width: 36%; }
.well .signal { background: var(--tint); }
.well .before { background: var(--before); }
