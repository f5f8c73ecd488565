.close-look { grid-area: look; padding: 8px 12px; border-top: 2px solid var(--tint); background: var(--case); }
header { display: flex; align-items: start; justify-content: space-between; }
small { display: block; color: var(--muted-foreground); font-size: 11px; letter-spacing: 0.08em; line-height: 14px; text-transform: uppercase; }
h2 { margin: 0; color: var(--tint); font-size: 15px; line-height: 1.2; }
