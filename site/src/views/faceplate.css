/* The heights here match those in board/layout.stet, which places the jacks. */
.module {
  position: absolute;
  border-radius: 10px;
  background: color-mix(in oklab, var(--plate), black 8%);
  box-shadow: 0 2px 0 #0006, 0 14px 30px #0007;
  color: var(--ink);
}

.face { border-radius: 10px 10px 0 0; background: var(--plate); }
.dials { display: flex; flex-wrap: wrap; justify-content: center; }
.choices { position: relative; display: flex; gap: 2px; height: 32px; padding: 0 8px 7px; }
.choices button { display: grid; flex: 1; place-items: center; border-radius: 6px; color: var(--faint-ink); }
.choices button:hover { background: #0001; }
.choices button[aria-pressed="true"] { background: var(--ink); color: var(--tint); }
button:focus-visible { outline: 2px solid var(--ink); outline-offset: 1px; }
.window { height: 72px; padding: 0 10px; }
.turn { position: absolute; inset: auto 0 0; padding: 0 12px; border-radius: 0 0 10px 10px; background: #454a5c; color: #e4e2dc; font-size: 11px; line-height: 15px; text-align: center; }
.module.blamed { outline: 3px solid var(--alarm); outline-offset: 3px; box-shadow: 0 0 36px #ff6b6b66; }

/* A bypassed module's name and jacks keep their full ink, on a darker plate. */
.module.bypassed { --plate: #b0b0b0; --faint-ink: var(--ink); }
.bypassed :global(header) { background: color-mix(in oklab, var(--tint) 25%, #909090); }
.bypassed :global(.dial), .bypassed .choices { opacity: 0.65; }

/* Knobs come out from under the cords when they're wanted. */
.face:hover, .face:has(:focus-visible) { position: relative; z-index: 1; }
