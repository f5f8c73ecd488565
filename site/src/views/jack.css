.jack {
  position: absolute;
  width: 30px;
  height: 30px;
  min-height: 0;
  margin: -15px;
  border-radius: 50%;
  background: radial-gradient(circle, #05060a 5.5px, var(--rim, #b9bdc9) 6.5px 10px, var(--ink) 11px 12px, #0000 13px);
  cursor: crosshair;
}

.jack.outlet { --rim: var(--tint); }
.jack:hover, .jack:focus-visible { outline: 2px solid white; outline-offset: -2px; box-shadow: 0 0 0 2px var(--ink); }

span {
  position: absolute;
  top: 6px;
  left: 30px;
  padding: 0 2px;
  color: var(--ink);
  font-size: 12px;
  font-weight: 600;
  line-height: 18px;
  white-space: nowrap;
}

/* As on real modules, an output's name is printed on a dark patch. */
.outlet span { right: 30px; left: auto; padding: 0 7px; border-radius: 5px; background: var(--ink); color: var(--plate); }

.jack.inviting { box-shadow: 0 0 0 1px white, 0 0 10px 3px #fff9; }
.jack.blamed { --rim: var(--alarm); }
