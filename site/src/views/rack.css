main { position: relative; grid-area: rack; overflow: clip; outline: none; touch-action: none; user-select: none; }
.surface { position: absolute; top: 0; left: 0; transform-origin: 0 0; }
.bench { background-image: radial-gradient(circle, #ffffff1a 1px, #0000 1.6px); }
.bench:not(.over-cord) { cursor: grab; }

.zoom {
  position: absolute;
  right: 10px;
  bottom: 10px;
  display: flex;
  border: 1px solid var(--seam);
  border-radius: 10px;
  background: var(--case);
}
