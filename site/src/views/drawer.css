aside {
  grid-area: drawer;
  width: 226px;
  padding: 0 8px 8px;
  overflow: auto;
  border-right: 1px solid var(--seam);
  background: var(--case);
  user-select: none;
}

h2 { margin: 14px 8px 4px; color: var(--muted-foreground); font-size: 11px; letter-spacing: 0.08em; text-transform: uppercase; }
p { margin: 12px 8px 0; color: var(--amber); font-size: 13px; }
.item { display: flex; align-items: center; justify-content: start; gap: 10px; width: 100%; padding: 6px 8px; border-radius: 8px; text-align: left; white-space: nowrap; cursor: grab; }
.item:hover, .carried { background: var(--seam); }
.item:disabled { opacity: 0.4; cursor: default; }
.swatch { display: grid; flex: none; place-items: center; width: 34px; height: 32px; border-radius: 7px; background: var(--tint); color: var(--ink); }
strong { display: block; font-size: 14px; font-weight: 600; line-height: 18px; }
small { display: block; color: var(--muted-foreground); font-size: 12px; line-height: 15px; }
.carried { position: fixed; z-index: 5; width: auto; translate: -50% -50%; box-shadow: 0 10px 30px #000a; pointer-events: none; }

@media (width < 900px) {
  aside { display: flex; width: auto; padding: 2px 4px; border-right: 0; border-bottom: 1px solid var(--seam); }
  h2, small { display: none; }
  p { flex: none; }
  .suggested { order: -1; outline-offset: -2px; }
  .item { flex: none; gap: 6px; width: auto; }
}
