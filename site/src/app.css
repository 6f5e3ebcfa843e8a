.awning {
  height: 30px;
  background: repeating-linear-gradient(90deg, var(--sugar) 0 36px, #fffcf3 36px 72px);
  mask:
    linear-gradient(black, black) 0 0 / 100% 13px no-repeat,
    radial-gradient(circle at 18px 12px, black 17.5px, transparent 18px) 0 0 / 36px 30px;
}

/* The board is as large as it can be while the counter under it stays on the screen. */
main {
  display: grid;
  grid-template:
    "header header" auto
    "stage brief" auto
    "stage side" 1fr
    / minmax(0, clamp(42rem, (100dvh - 12.25rem) * 10 / 7, 68rem)) 21rem;
  justify-content: center;
  gap: 0.6rem 1.5rem;
  padding: 0.4rem 1rem 0.6rem;
}

header { grid-area: header; display: flex; flex-wrap: wrap; align-items: center; gap: 0.25rem; }
h1 { margin: 0; font-size: 1.9rem; line-height: 1.2; white-space: nowrap; color: var(--sign); }
.motto { flex: 1; margin: 0.4rem 0 0 0.75rem; font: italic 1rem var(--font-heading); color: var(--muted-foreground); }

.stage { grid-area: stage; display: grid; grid-template-columns: minmax(0, 1fr); gap: 0.6rem; align-content: start; }

aside { grid-area: side; display: grid; grid-template-columns: minmax(0, 1fr); gap: 0.6rem; align-content: start; }

/* Once the day is over, the story of its panic comes first. */
aside.closed :global(.trace) { order: -1; }

.brief { grid-area: brief; }
.brief h2 { margin: 0 0 0.2rem; font-size: 1.6rem; overflow-wrap: anywhere; }
.brief p { margin: 0; line-height: 1.4; }
.day { font-size: 0.75rem; font-weight: 700; letter-spacing: 0.1em; text-transform: uppercase; color: var(--primary-text); }

.score { display: grid; grid-template-columns: 1fr 1fr; margin: 0.5rem 0 0; line-height: 1.3; }
.score.single { grid-template-columns: 1fr; }
.score dt { margin: 0; font-size: 0.8rem; }
.score dd { margin: 0; font-weight: 600; }

.actions { display: flex; gap: 0.4rem; margin-top: 0.5rem; }
.opening { justify-items: center; padding-block: 4rem; text-align: center; overflow-wrap: anywhere; }
.opening h2, .opening p { margin: 0; }

@media (max-width: 60rem) {
  main { grid-template: "header" "brief" "stage" "side" / minmax(0, 46rem); padding-inline: 0.5rem; }
  h1 { flex: 1; font-size: 1.5rem; }
  .brief h2 { font-size: 1.25rem; }
  .motto { display: none; }
}

@media (max-width: 24rem) {
  header button { padding-inline: 0.3rem; }
}
