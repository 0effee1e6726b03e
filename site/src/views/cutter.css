.cutter { display: flex; flex-direction: column; gap: 0.35rem; padding: 0.9rem 1.25rem }
p { margin: 0; line-height: 1.3 }
.remark { color: var(--faded); font-style: italic }

/* Its height doesn't follow its words, so the buttons below stay where they are. */
.verdict { display: grid; align-content: center; flex: 1; min-height: 4.9rem }
.score { display: flex; align-items: center; gap: 0.75rem; font-size: 1.3rem }
.score strong { font-size: 1.7rem; font-weight: 400 }
.next { border: 1px solid var(--brass); color: var(--brass) }
.row { --gap: 0.4rem }
.hint, .next { padding-inline: 0.6rem }
