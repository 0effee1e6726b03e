.cuttings {
  display: flex;
  align-items: center;
  gap: 1rem;
  min-width: 0;
  min-height: 4.25rem;
  padding-inline: 1.1rem;
  border-top: 1px solid var(--seam);
}

h2 { flex: none }
p { margin: 0; color: var(--faded); font-style: italic }
ul { display: flex; gap: 0.3rem; margin: 0; padding: 0.25rem; overflow-x: auto; list-style: none }
li { margin: 0 }

button {
  display: grid;
  grid-template-columns: 2.8rem auto;
  align-items: center;
  gap: 0.4rem;
  padding: 0.2rem 0.7rem 0.2rem 0.25rem;
  border: 1px solid transparent;
  border-radius: 2rem;
}

button:hover { background: var(--walnut) }
button[aria-current="true"] { border-color: var(--brass) }
