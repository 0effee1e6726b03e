@import "stet/look";
@import "./layouts.css";

@palette { color: #d9a845; gray: warm }

/* A parlor after dark. Each view has a sheet of its own, next to its code. */
:root {
  --font-sans: "Iowan Old Style", "Palatino Linotype", Palatino, Georgia, "Liberation Serif", serif;
  --font-heading: var(--font-sans);
  --font-size: 16px;
  --radius: 6px;
  --night: #17120e;
  --walnut: #251b14;
  --seam: #463526;
  --paper: #f4e9d0;
  --faded: #bfae90;
  --ink: #17130f;
  --brass: #e2b657;
  --red-paper: #d8432f;
}

body, .parlor {
  min-height: 100dvh;
  background: var(--night);
  color: var(--paper);
}

h2 {
  margin: 0;
  color: var(--brass);
  font-size: 0.85rem;
  letter-spacing: 0.14em;
  text-transform: uppercase;
}
