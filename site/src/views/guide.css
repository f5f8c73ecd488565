.guide { display: flex; grid-area: guide; align-items: center; gap: 12px; min-height: 54px; padding: 4px 8px 4px 14px; border-bottom: 1px solid var(--seam); background: #ffb6480f; }
.tag { flex: none; padding: 2px 10px; border: 1px solid var(--amber); border-radius: 12px; color: var(--amber); font-size: 12px; font-weight: 600; }
div { flex: 1; min-width: 0; }
h2 { margin: 0; overflow: hidden; color: var(--amber); font-size: 13px; line-height: 1.3; text-overflow: ellipsis; white-space: nowrap; }
p { margin: 0; font-size: 15px; line-height: 1.3; }

@media (width < 600px) {
  .guide { gap: 8px; min-height: 62px; padding: 4px 0 4px 8px; }
  p { font-size: 13px; }
}
