.controls { display: grid; grid-template-columns: 1fr 0.8fr 1.25fr 1.2fr }
.stand { align-self: center; margin-inline: 0.5rem -0.6rem }

section {
  display: flex;
  flex-direction: column;
  gap: 0.5rem;
  min-width: 0;
  margin-block: 0.9rem;
  padding-inline: 1.1rem;
  border-right: 1px solid var(--seam);
}

.tricks { display: flex; flex-wrap: wrap; gap: 0.25rem; margin-top: auto }
.tricks button { flex: 1; padding-inline: 0.3rem }
.tricks [aria-pressed="true"] { border-color: var(--brass); color: var(--brass) }

.note { margin: 0; color: var(--faded); font-size: 0.92rem; font-style: italic; line-height: 1.25 }
.note.miss { color: #ff9a80 }
.throw { min-height: 3.4rem; margin-top: auto; font-size: 1.4rem; font-style: italic }

@media (max-width: 70rem) {
  .controls { grid-template: "arc spin" "globe axis" / 1fr 1.3fr }
  .arc { grid-area: arc }
  .spin { grid-area: spin }
  .axis { grid-area: axis }
  .stand { grid-area: globe; justify-self: center; width: min(100%, 12rem); margin: 0 }
}

/* On a phone these take their places in the bench's own grid, so that all five dials fit at once. */
@media (max-width: 44rem), (min-width: 35rem) and (max-height: 30rem) {
  .controls { display: contents }
  .arc { grid-area: arc }
  .spin { grid-area: spin; margin-top: 0 }
  .axis { grid-area: axis }
  .stand { grid-area: globe; justify-self: center; width: 11rem; margin: 0.5rem 0 }
  section { gap: 0; margin-block: 0.3rem; padding-inline: 0.75rem; border: 0 }
  h2 { position: absolute; clip-path: inset(50%) }
  .note { font-size: 0.85rem }

  .throw {
    position: fixed;
    inset: auto 0.75rem 0.5rem calc(var(--room-width, 0px) + 0.75rem);
    z-index: 1;
    min-height: 2.9rem;
    box-shadow: 0 0.25rem 0 0.75rem var(--night);
  }
}
