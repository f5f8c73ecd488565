.my-patches { width: min(26rem, 100vw - 2rem); }
.heading { display: flex; align-items: center; justify-content: space-between; }
ul { margin: 0; padding: 0; outline: none; list-style: none; }
li { display: flex; align-items: center; margin: 0; }
.title { flex: 1; justify-content: start; min-width: 0; height: auto; overflow-wrap: anywhere; text-align: start; white-space: normal; }
.title[aria-current="true"] { color: var(--amber); }
form { display: flex; flex: 1; flex-flow: row wrap; gap: 4px; min-width: 0; margin-block: 4px; }
input { flex: 1; width: 0; }
form p { width: 100%; margin: 0; }

@media (width < 760px) {
  .opener { padding-inline: 8px; }
  .opener span { display: none; }
}
