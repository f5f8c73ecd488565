div { position: absolute; inset: 0; }
div.over-cord { cursor: pointer; }
