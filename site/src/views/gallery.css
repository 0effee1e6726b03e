ul {
  display: grid;
  grid-template-columns: repeat(auto-fill, minmax(min(9.5rem, 45%), 1fr));
  gap: 0.5rem;
  margin: 0;
  padding: 0;
  list-style: none;
}

:global(.unloaded) + ul { margin-top: 0.5rem }
li { margin: 0 }
.entry { display: grid; justify-items: center; gap: 0.15rem; width: 100%; padding: 0.7rem 0.4rem }
.entry:hover, .entry[aria-current="true"] { border-radius: 0.6rem; background: #ffffff14 }

.frame {
  width: 7.5rem;
  margin-bottom: 0.5rem;
  padding: 6px;
  border: 2px solid #c99a3f;
  border-radius: 50%;
  background: #1c130c;
  box-shadow: 3px 5px 6px #0006;
}

.title { font-size: 1rem; font-style: italic }
.standing { display: flex; align-items: center; gap: 0.4rem; color: var(--faded) }
footer { display: flex; flex-wrap: wrap; align-items: center; justify-content: center; gap: 1rem }
footer p { margin: 0; font-style: italic }
