@import "stet/look";

@palette { color: #2a62c9; gray: warm }

:root {
  --font-heading: "Iowan Old Style", "Palatino Linotype", Georgia, "Liberation Serif", serif;
  --font-sans: "Avenir Next", "Segoe UI", Roboto, "Liberation Sans", sans-serif;
  --radius: 10px;
  --sugar: #2f6bd8;
  --alarm: #d62f24;
  --calm: #17814a;
  --backdrop: #f7eed9;
  --paper: #fffcf3;
  --rule: #e0d3b4;
  --sign: #173c80;
}

@media (prefers-color-scheme: dark) {
  :root { --backdrop: #191816; --paper: #262421; --rule: #433f38; --sign: #a9c6f7; }
}

html, body { background: var(--backdrop); }
h2, h3 { font-family: var(--font-heading); }

/* The frame of each thing that stands beside or under the board. */
.panel { border: 1px solid var(--rule); border-radius: 14px; background: var(--paper); }

/* A question may quote a shop's title, which may be one long word. */
dialog.confirm { overflow-wrap: anywhere; }

/* Each shopper keeps her colors wherever she appears. None wears sugar's blue or panic's red. */
.who-0 { --coat: #93459b; --skin: #f6cfae; --hair: #7a4a26; }
.who-1 { --coat: #b85c00; --skin: #b57c52; --hair: #2b2018; }
.who-2 { --coat: #0e8191; --skin: #f9dcc4; --hair: #b9b4ae; }
.who-3 { --coat: #ca3d85; --skin: #e2b084; --hair: #33261f; }
.who-4 { --coat: #528210; --skin: #f6cfae; --hair: #c2622b; }
.who-5 { --coat: #566078; --skin: #a56d47; --hair: #d9d5cf; }
.who-6 { --coat: #785e08; --skin: #efc39c; --hair: #4d3421; }

@media (forced-colors: active) {
  /* The browser draws a list's arrow itself, beside the padding that was left for the look's. */
  select { padding-inline-end: 0; }

  /* What's chosen is all in the theme's own pair of colors, whatever it wears otherwise. */
  button:is([aria-pressed="true"], [aria-current="true"]), [role="treeitem"]:has([aria-current="true"]) {
    forced-color-adjust: none;
    color: HighlightText !important;
    background: Highlight !important;
    box-shadow: none !important;
    outline-color: CanvasText !important;

    * { color: inherit !important; }
    span { background: none !important; }
  }
}

@media (prefers-reduced-motion: reduce) {
  * { animation-duration: 0s !important; transition-duration: 0s !important; }
}
