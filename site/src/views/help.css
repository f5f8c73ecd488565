.help { width: min(52rem, 100vw - 2rem); max-width: none; }
.heading { display: flex; align-items: center; justify-content: space-between; }
.topics { display: grid; grid-template-columns: repeat(auto-fit, minmax(17rem, 1fr)); gap: 0 32px; }
h3 { margin: 10px 0 6px; color: var(--amber); font-size: 14px; }
p { margin: 0 0 8px; font-size: 14px; }
