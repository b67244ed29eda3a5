/* The register, the list of doors and the notebook, and the page behind them. */

/* The story mustn't go on to its answer behind a dialog. */
:root:has(:modal) {
  overflow: hidden;
  scrollbar-gutter: stable;
}

dialog.register {
  width: min(52rem, 100vw - 1.5rem);
  max-width: none;
}

dialog.doors {
  width: min(36rem, 100vw - 1.5rem);
  max-width: none;
}

.door-list {
  display: grid;
  grid-template-columns: repeat(auto-fill, minmax(9.5rem, 1fr));
  gap: 0.35rem;
}

.door-list button {
  padding-inline: 0.2rem;
}

/* The pots' times stay in sight while the sightings scroll past them. */
dialog.notebook {
  display: flex;
  flex-direction: column;
  gap: 0.5rem;
  width: min(52rem, 100vw - 1rem);
  max-width: none;
  max-height: calc(100dvh - 1rem);
  padding: 1.25rem;
  color: var(--ink);
  font: 1rem/1.3 var(--serif);
}

dialog.notebook > *,
.notebook p {
  margin: 0;
}

.notebook h2 {
  font-size: 1.2em;
}

.notebook tbody tr > :first-child {
  font-weight: 700;
}

/* At the question, this mustn't look like one more suspect. */
#report .to-notebook {
  justify-self: start;
  background: var(--gold);
}

.remaining button {
  margin-inline-end: 0.4em;
  font: inherit;
  text-decoration: underline;
}

@media (max-width: max(560px, 35rem)), (max-height: max(560px, 35rem)) {
  dialog.notebook {
    gap: 0.3rem;
    padding: 0.5rem 0.7rem;
    font-size: 0.85rem;
  }

  .notebook header button {
    min-height: 0;
    height: auto;
    padding-block: 0.25rem;
  }
}
