.counter {
  display: flex;
  flex-wrap: wrap;
  align-items: center;
  gap: 0.5rem;
  min-height: 5.25rem;
  padding: 0.5rem 1rem;
}

.words { flex: 1 1 15rem; }
.words p, .words h2 { margin: 0; line-height: 1.3; }
.words h2 { font-size: 1.35rem; }
.prompt { font: 600 1.1rem var(--font-heading); }
.buttons { display: flex; flex-wrap: wrap; align-items: center; justify-content: end; gap: 0.25rem; margin-left: auto; }
.buttons .ghost { padding-inline: 0.5rem; }
