/* It comes right after the face, which puts it in the first row of jacks. */
.bypass {
  position: absolute;
  left: 39px;
  display: flex;
  align-items: center;
  justify-content: center;
  gap: 4px;
  width: 78px;
  height: 30px;
  min-height: 0;
  margin-top: 4px;
  border-radius: 6px;
  color: var(--ink);
  font-size: 11px;
}

.bypass:hover { background: #0001; }
.bypass:focus-visible { outline: 2px solid var(--ink); outline-offset: -1px; }

.bypass::before {
  content: "";
  width: 24px;
  height: 14px;
  border-radius: 7px;
  background: radial-gradient(circle at 7px, white 4.5px, #0000 5.5px) #6f727c;
}

.bypass[aria-pressed="true"]::before { background: radial-gradient(circle at 17px, var(--tint) 4.5px, #0000 5.5px) var(--ink); }

/* It straddles the top edge, clear of the name, and no cord or neighbor hides it. */
.notice {
  position: absolute;
  z-index: 2;
  top: -13px;
  left: 50%;
  padding: 0 10px;
  border: 1.5px solid var(--tint);
  border-radius: 10px;
  background: var(--ink);
  color: white;
  font-size: 13px;
  font-weight: 700;
  line-height: 17px;
  translate: -50%;
  pointer-events: none;
}
