header {
  display: flex;
  grid-area: toolbar;
  align-items: center;
  gap: 4px;
  padding: 8px 12px 8px 16px;
  border-bottom: 1px solid var(--seam);
  background: var(--case);
}

h1 { display: flex; flex: 1; align-items: center; gap: 10px; margin: 0; color: var(--amber); font-size: 18px; white-space: nowrap; }
h1 span { color: var(--plate); }
