header {
  position: relative;
  display: flex;
  align-items: center;
  height: 31px;
  margin-bottom: 7px;
  padding: 0 4px 0 8px;
  border-radius: 10px 10px 0 0;
  background: var(--tint);
}

h2 { flex: 1; margin: 0; }
.grip { display: block; width: 100%; height: 31px; padding-left: 6px; color: var(--ink); font-size: 14px; font-weight: 700; text-align: left; white-space: nowrap; cursor: move; }
.remove { display: grid; place-items: center; width: 24px; height: 24px; border-radius: 6px; }
.remove:hover { background: #0002; }
button:focus-visible { outline: 2px solid var(--ink); outline-offset: -3px; }
