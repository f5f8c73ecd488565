/* The heights here match those in board/layout.stet, which places the jacks. */
.module {
  position: absolute;
  border-radius: 10px;
  background: color-mix(in oklab, var(--plate), black 8%);
  box-shadow: 0 2px 0 #0006, 0 14px 30px #0007;
  color: var(--ink);
}

header {
  display: flex;
  align-items: center;
  gap: 7px;
  height: 38px;
  padding: 0 4px 0 9px;
  border-bottom: 7px solid var(--plate);
  border-radius: 10px 10px 0 0;
  background: var(--tint);
}

h2 { flex: 1; margin: 0; font-size: 14px; font-weight: 700; white-space: nowrap; }
.dials { display: flex; flex-wrap: wrap; justify-content: center; background: var(--plate); }
.choices { display: flex; gap: 2px; height: 32px; padding: 0 8px 7px; background: var(--plate); }
.choices button { display: grid; flex: 1; place-items: center; border-radius: 6px; color: var(--faint-ink); }
.choices button:hover { background: #0001; }
.choices button[aria-pressed="true"] { background: var(--ink); color: var(--tint); }
button:focus-visible { outline: 2px solid var(--ink); outline-offset: 1px; }
.window { height: 72px; padding: 0 10px; background: var(--plate); }
.turn { width: 18px; border-radius: 50%; background: #0002; font-size: 11px; font-weight: 700; line-height: 18px; text-align: center; }
