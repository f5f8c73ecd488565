.my-patches { width: min(26rem, 100vw - 2rem); }
.heading { display: flex; align-items: center; justify-content: space-between; }
ul { margin: 0; padding: 0; outline: none; list-style: none; }
li { display: flex; align-items: center; margin: 0; }
.title { flex: 1; justify-content: start; min-width: 0; height: auto; overflow-wrap: anywhere; text-align: start; white-space: normal; }
.title[aria-current="true"] { color: var(--amber); }

@media (width < 760px) {
  .opener { padding-inline: 8px; }
  .opener span { display: none; }
}
