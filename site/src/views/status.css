/* Its height is fixed, so that the rack doesn't move when the words change. */
.verdict {
  --lamp: #9aa3b8;
  display: flex;
  flex-wrap: wrap;
  align-content: safe center;
  align-items: baseline;
  gap: 2px 12px;
  height: 116px;
  padding: 6px 14px;
  overflow: auto;
  border: 1px solid color-mix(in oklab, var(--lamp) 35%, var(--bench));
  border-radius: 10px;
  background: color-mix(in oklab, var(--lamp) 6%, var(--bench));
}

.sounding { --lamp: #8fe388; }
.one-cord { --lamp: var(--amber); }
.faulty { --lamp: var(--alarm); }
h2 { margin: 0; color: var(--lamp); font-size: 12px; letter-spacing: 0.08em; text-transform: uppercase; }
h2::before { content: ""; display: inline-block; width: 8px; height: 8px; margin-right: 8px; border-radius: 50%; background: var(--lamp); box-shadow: 0 0 8px var(--lamp); }
p { margin: 0; line-height: 1.3; }
.trail { color: var(--muted-foreground); font-size: 12px; }
.problem { width: 100%; font-size: 16px; font-weight: 600; }
.remedy { width: 100%; color: var(--muted-foreground); font-size: 14px; }

@media (width < 1100px) {
  .problem { font-size: 13px; }
  .remedy { font-size: 12px; }
}

@media (width < 900px) {
  .verdict { height: 92px; padding: 2px 10px; }
}
