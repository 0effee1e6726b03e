.controls { display: grid }
.stand { align-self: center; margin-inline: 0.5rem -0.6rem }

section {
  display: flex;
  flex-direction: column;
  gap: 0.5rem;
  min-width: 0;
  margin-block: 0.9rem;
  padding-inline: 1.1rem;
  border-right: 1px solid var(--seam);
}

.tricks { display: flex; flex-wrap: wrap; gap: 0.25rem; margin-top: auto }
.tricks button { flex: 1; padding-inline: 0.3rem }
.tricks [aria-pressed="true"] { border-color: var(--brass); color: var(--brass) }

.note { margin: 0; color: var(--faded); font-size: 0.92rem; font-style: italic; line-height: 1.25 }
.note.miss { color: #ff9a80 }
.throw { min-height: 3.4rem; margin-top: auto; font-size: 1.4rem; font-style: italic }
