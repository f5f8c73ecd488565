@import "stet/look";

@palette { color: #ffb648; gray: cool }

:root {
  --bench: #10131c;
  --case: #191d29;
  --seam: #2b3142;
  --plate: #f1ebdd;
  --ink: #22252f;
  --faint-ink: #5d5f68;
  --amber: #ffb648;
  --alarm: #ff6b6b;
}

/* Each kind of module has a color, which the cords that leave it share. */
.kind-oscillator { --tint: #ffb648; }
.kind-noise { --tint: #f2dc6b; }
.kind-filter { --tint: #ff8f70; }
.kind-amplifier { --tint: #ff93b8; }
.kind-mixer { --tint: #e9a0f0; }
.kind-folder { --tint: #f5b9a0; }
.kind-echo { --tint: #bfa8ff; }
.kind-slow_wave { --tint: #56dbe0; }
.kind-envelope { --tint: #8fe388; }
.kind-sequencer { --tint: #6fe3bd; }
.kind-keyboard { --tint: #86bdff; }
.kind-speaker { --tint: #d3d8e4; }

.playground {
  --least-rack: 220px;
  display: grid;
  grid-template:
    "toolbar toolbar" auto
    "drawer guide" auto
    "drawer rack" minmax(var(--least-rack), 1fr)
    "drawer look" auto
    "drawer desk" auto / auto minmax(0, 1fr);
  height: 100dvh;
  background: var(--bench);
}

.desk {
  display: grid;
  grid-area: desk;
  grid-template-columns: minmax(0, 2fr) minmax(0, 3fr);
  gap: 8px 20px;
  padding: 10px 12px;
  border-top: 1px solid var(--seam);
  background: var(--case);
}

@media (width < 900px) {
  .desk { grid-template-columns: minmax(0, 1fr); padding: 8px; }

  .playground {
    grid-template: "toolbar" auto "drawer" max-content "guide" auto "rack" minmax(var(--least-rack), 1fr) "look" auto "desk" auto / minmax(0, 1fr);
  }
}

/* Where room is short, the guide and some of the rack make way for a close look. */
@media (width < 600px) or (height < 700px) {
  .playground:has(.close-look) { --least-rack: 140px; }
  .playground:has(.close-look) .guide { display: none; }
}

/* On a phone held sideways, the status goes beside the piano, so that the panel fits above them. */
@media (width >= 600px) and (height < 500px) {
  .playground:has(.close-look) .desk { grid-template-columns: minmax(0, 2fr) minmax(0, 3fr); }
}

/* On the narrowest phones, the toolbar's icons give way so that it stays one row. */
@media (width < 440px) {
  .playground > header > .icon { flex: 0 1 auto; min-width: 28px; }
}

/* The warning that a patch isn't saved may stay, so notices fit over the guide, clear of the controls. */
.toasts { --toasts-inset: 62px 56px auto auto; width: min(28rem, 100vw - 8px); max-width: none; margin: 0; padding: 0; }
.toast { gap: 6px; padding: 2px 2px 2px 10px; font-size: 13px; line-height: 1.25; }
.toast button { font-size: inherit; }

@media (width < 900px) { .toasts { --toasts-inset: 112px 56px auto auto; } }
@media (width < 600px) { .toasts { --toasts-inset: 104px 4px auto auto; } }

/* The tour points at whatever its next step needs. */
.suggested { outline: 2px solid white; animation: beckon 0.9s ease-in-out 6 alternate; }

@keyframes beckon { to { outline-color: #fff3; } }

@media (prefers-reduced-motion) { .suggested { animation: none; } }

.glyph {
  flex: none;
  width: 24px;
  height: 16px;
  fill: none;
  stroke: currentColor;
  stroke-width: 1.8;
  stroke-linecap: round;
  stroke-linejoin: round;
}
