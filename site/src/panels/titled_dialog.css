/* A dialog's own stylesheet can set --width. */
.titled { width: var(--width, 36rem); max-width: calc(100vw - 1rem); }
header { display: flex; flex-wrap: nowrap; align-items: center; justify-content: space-between; }
h2 { margin: 0; font-size: 1.5rem; }
