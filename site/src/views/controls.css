.controls { display: grid; grid-template-columns: 1fr 1.65fr 1fr }

section {
  display: flex;
  flex-direction: column;
  gap: 0.5rem;
  min-width: 0;
  margin-block: 0.9rem;
  padding-inline: 1.1rem;
  border-right: 1px solid var(--seam);
}

.note { margin: 0; color: var(--faded); font-size: 0.92rem; font-style: italic; line-height: 1.25 }
.note.miss { color: #ff9a80 }
.throw { min-height: 3.4rem; margin-top: auto; font-size: 1.4rem; font-style: italic }
