header {
  display: flex;
  align-items: center;
  gap: 0.5rem 1rem;
  max-width: 82rem;
  min-height: 3.25rem;
  margin-inline: auto;
  padding-inline: 1.25rem;
}

h1 { margin: 0 auto 0 0; color: var(--brass); font-size: 1.5rem; font-style: italic; font-weight: 400 }

.tally { display: flex; align-items: center; gap: 0.4rem; color: var(--brass); white-space: nowrap }
.tally :global(svg) { fill: currentColor }

/* Its areas are in layouts.css. */
.bench { display: grid; max-width: 82rem; margin-inline: auto }
