.dial { display: grid; grid-template-columns: auto 1fr auto auto; align-items: center; gap: 0 0.25rem }
.name { color: var(--faded) }
.reading { margin-right: 0.2rem; font-variant-numeric: lining-nums; text-align: end; white-space: nowrap }
input { grid-column: 1 / -1; width: 100%; min-width: 0; height: 1.5rem; margin: 0 }

/* The thumb's center stops half its width from each end, and so do the marks. */
.marks { position: relative; grid-column: 1 / -1; margin: 0 0.5rem; padding: 0; list-style: none; pointer-events: none }

.marks li {
  position: absolute;
  top: -0.2rem;
  width: 0.6rem;
  height: 0.55rem;
  margin: 0;
  background: var(--paper);
  clip-path: polygon(50% 0, 100% 100%, 0 100%);
  translate: -50%;
}

button {
  width: 1.75rem;
  min-width: 0;
  height: 1.75rem;
  min-height: 0;
  padding: 0;
  border: 1px solid var(--seam);
  border-radius: 50%;
  touch-action: manipulation;
}
