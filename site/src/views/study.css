/* It doesn't slide in, since that would carry its click shield away from the click. */
dialog.study {
  display: grid;
  grid-template-columns: minmax(0, 1fr);
  gap: 0.5rem;
  width: 56rem;
  max-height: calc(100dvh - 0.5rem);
  animation: none;
}

.study > :global(*) { margin: 0 }
.study > :global(header button) { margin-block: 0 }

dl { display: flex; justify-content: center; gap: 0 2rem }
dl div { display: flex; gap: 0 0.5rem; white-space: nowrap }
dt { color: var(--faded); font: inherit }
dd { margin: 0 }

/* The pictures get whatever height the rest of the study leaves. */
.pictures { display: flex; justify-content: center; gap: 0.5rem }
figure { flex: 1; min-width: 0; max-width: clamp(6rem, 100dvh - 19rem, 22rem); margin: 0 }
svg { display: block; width: 100%; aspect-ratio: 1; border-radius: var(--radius); background: #0004 }
figcaption { margin: 0; color: var(--faded); font-size: 0.92rem; font-style: italic; text-align: center }

.outcome { display: flex; align-items: center; justify-content: space-between; gap: 0.5rem }
.outcome p { display: flex; align-items: center; gap: 0.5rem; margin: 0; font-size: 1.2rem; white-space: nowrap }

/* Graphite is dark on the paper, and shines on the ink. */
.tracing svg { background: var(--paper) }
.wanted { fill: var(--ink) }
.hatch { stroke: #8b8f96; stroke-width: 0.6 }
.sheen { stroke: #d9dbe0; stroke-width: calc(2.6px * var(--point)); stroke-linejoin: round }
.pencil { fill: none; stroke: #55595f; stroke-width: calc(1.1px * var(--point)); stroke-linejoin: round }
