.keyboard { display: flex; grid-column: -2; gap: 12px; height: 116px; }
.controls { display: grid; align-content: center; gap: 10px; }
.controls > [aria-pressed="true"] { border-color: var(--amber); background: var(--amber); color: var(--ink); }
.octave { display: flex; align-items: center; font-size: 13px; font-variant-numeric: tabular-nums; }
.keys { position: relative; flex: 1; touch-action: none; user-select: none; }

.key {
  position: absolute;
  top: 0;
  display: flex;
  align-items: end;
  justify-content: center;
  min-width: 0;
  padding-bottom: 5px;
  border: 1px solid var(--case);
  border-radius: 0 0 6px 6px;
  background: var(--plate);
  color: var(--faint-ink);
  font-size: 12px;
  font-weight: 600;
  outline: none;
  transition: none;
}

.key:focus-visible { box-shadow: inset 0 0 0 3px var(--amber); }
.key.black { z-index: 1; background: #0b0d13; color: #aab; }
.key[aria-pressed="true"] { background: #86bdff; color: var(--ink); }

@media (width < 600px) {
  .keyboard { flex-direction: column; gap: 4px; height: 128px; }
  .controls { display: flex; justify-content: space-between; }
  .key { font-size: 0; }
  .controls button { min-height: 32px; padding-block: 0; }
}
