/* Its height is fixed, so that the rack doesn't move when the signal changes. */
.close-look {
  --before: #7d869c;
  display: grid;
  grid-area: look;
  grid-template:
    "title picture bars close" auto
    "numbers picture bars ." minmax(0, 1fr)
    "legend picture bars ." auto
    "buttons picture bars ." auto / minmax(190px, 2fr) minmax(0, 5fr) minmax(190px, 3fr) auto;
  gap: 4px 12px;
  height: 210px;
  padding: 10px 4px 8px 12px;
  border-top: 2px solid var(--tint);
  background: var(--case);
}

header { grid-area: title; }
small { display: block; color: var(--muted-foreground); font-size: 11px; letter-spacing: 0.08em; line-height: 14px; text-transform: uppercase; }
h2 { margin: 0; color: var(--tint); font-size: 15px; line-height: 1.2; }
p { margin: 0; font-size: 14px; font-variant-numeric: tabular-nums; line-height: 1.3; }
strong { font-size: 18px; }
.numbers { grid-area: numbers; align-self: center; }
.range { color: var(--muted-foreground); }
.legend { display: flex; grid-area: legend; gap: 10px; color: var(--muted-foreground); font-size: 12px; white-space: nowrap; }
.legend span::before { content: ""; display: inline-block; width: 12px; height: 3px; margin-right: 4px; background: var(--before); vertical-align: middle; }
.legend .signal::before { background: var(--tint); }
.buttons { display: flex; grid-area: buttons; gap: 6px; }
.buttons [aria-pressed="true"] { border-color: var(--amber); background: var(--amber); color: var(--ink); }
.close { grid-area: close; margin: -6px 0 0 -8px; }

@media (width < 600px) {
  .close-look {
    grid-template:
      "title title close" auto
      "numbers buttons buttons" minmax(38px, auto)
      "picture picture picture" minmax(0, 1fr)
      "bars bars bars" 76px / minmax(0, 1fr) auto auto;
    gap: 3px 4px;
    height: 268px;
    padding: 3px 8px 2px;
  }

  header { min-height: 31px; }
  h2 { font-size: 14px; }
  p { font-size: 12px; }
  strong { font-size: 14px; }
  .legend { z-index: 1; grid-area: bars; place-self: start end; padding: 2px 70px 0 0; font-size: 11px; line-height: 13px; }
  .buttons { align-items: center; gap: 4px; }
  .buttons button { min-height: 36px; padding: 0 8px; font-size: 14px; }
  .close { min-height: 32px; height: 32px; margin: 0 -6px 0 0; }
}

@media (width >= 600px) and (height < 500px) {
  .close-look { height: 170px; padding-block: 4px; }
  h2, strong { font-size: 14px; }
  p { font-size: 12px; }
}
