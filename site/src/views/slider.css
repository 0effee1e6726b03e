.dial { display: grid; grid-template-columns: auto 1fr auto auto; align-items: center; gap: 0 0.25rem }
.name { color: var(--faded) }
.reading { margin-right: 0.2rem; font-variant-numeric: lining-nums; text-align: end; white-space: nowrap }
input { grid-column: 1 / -1; width: 100%; min-width: 0; height: 1.5rem; margin: 0 }

button {
  width: 1.75rem;
  min-width: 0;
  height: 1.75rem;
  min-height: 0;
  padding: 0;
  border: 1px solid var(--seam);
  border-radius: 50%;
  touch-action: manipulation;
}

/* Where there's less room, the buttons move down to the ends of the slider. */
@media (max-width: 52rem) {
  .dial { grid-template-columns: auto 1fr auto }
  .name, .reading { grid-area: 1 / 1 / 2 / 4; margin: 0 }
  input { grid-area: 2 / 2; height: 2rem }
}
