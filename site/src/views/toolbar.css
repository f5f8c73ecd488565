header {
  display: flex;
  grid-area: toolbar;
  align-items: center;
  gap: 4px;
  padding: 8px 12px 8px 16px;
  border-bottom: 1px solid var(--seam);
  background: var(--case);
}

h1 { display: flex; flex: 1; align-items: center; gap: 10px; margin: 0; color: var(--amber); font-size: 18px; white-space: nowrap; }
h1 span { color: var(--plate); }
.sound { min-width: 150px; margin-left: 8px; }

/* As the window narrows the words go, except for screen readers, starting with the title's. */
@media (width < 900px) {
  h1 span { position: absolute; width: 1px; overflow: hidden; clip-path: inset(50%); }
}

@media (width < 760px) {
  header { gap: 0; padding: 4px 8px; }
  span { position: absolute; width: 1px; overflow: hidden; clip-path: inset(50%); }
  .sound { min-width: 0; }
}

@media (width < 440px) {
  header { justify-content: space-between; padding: 4px; }
  h1 { position: absolute; width: 1px; overflow: hidden; clip-path: inset(50%); }
  .examples { gap: 2px; padding-inline: 6px; }
  .sound { margin-left: 0; }
}
