.dial { display: grid; grid-template-columns: auto 1fr auto; align-items: center; column-gap: 0.3rem }
.name, .reading { grid-area: 1 / 1 / 2 / 4; white-space: nowrap }
.name { color: var(--faded) }
.reading { justify-self: end; font-variant-numeric: lining-nums tabular-nums }
.track { position: relative; display: flex }
input { width: 100%; min-width: 0; margin: 0 }

button {
  width: 1.75rem;
  min-width: 0;
  height: 1.75rem;
  min-height: 0;
  padding: 0;
  border: 1px solid var(--seam);
  border-radius: 50%;
  touch-action: manipulation;
}
