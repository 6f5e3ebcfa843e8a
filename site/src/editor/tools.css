.tools { display: flex; flex-wrap: wrap; align-items: center; gap: 0.25rem; padding: 0.4rem 0.6rem; }
p { flex: 1 1 12rem; margin: 0; line-height: 1.3; }
.ghost { padding-inline: 0.5rem; }

.palette { display: grid; grid-template-columns: repeat(12, minmax(0, 3rem)); gap: 0.25rem; width: 100%; }
label { position: relative; margin: 0; }
svg { display: block; width: 100%; border: 1px solid var(--rule); border-radius: 8px; background: #fbf4e2; }

/* Each radio button lies unseen over its picture. */
input { position: absolute; inset: 0; width: 100%; height: 100%; margin: 0; opacity: 0; cursor: pointer; }
input:checked + svg { box-shadow: 0 0 0 3px var(--sugar); }
input:focus-visible + svg { outline: 3px solid #f08c00; outline-offset: 3px; }

@media (max-width: 36rem) {
  .palette { grid-template-columns: repeat(6, minmax(0, 1fr)); }
}
