main { position: relative; grid-area: rack; overflow: clip; outline: none; touch-action: none; user-select: none; }
.surface { position: absolute; top: 0; left: 0; transform-origin: 0 0; }
