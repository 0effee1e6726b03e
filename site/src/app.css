header {
  display: flex;
  align-items: center;
  gap: 0.5rem 1rem;
  max-width: 82rem;
  min-height: 3.25rem;
  margin-inline: auto;
  padding-inline: 1.25rem;
}

h1 { margin: 0 auto 0 0; color: var(--brass); font-size: 1.5rem; font-style: italic; font-weight: 400 }

.tally { display: flex; align-items: center; gap: 0.4rem; color: var(--brass); white-space: nowrap }
.tally :global(svg) { fill: currentColor }

.wall {
  overflow: hidden;
  border-block: 1px solid var(--seam);
  background:
    radial-gradient(ellipse 75% 110% at 45% 45%, transparent 35%, #000a),
    linear-gradient(transparent 86%, #4a3320 86%, #2e1f13 87%, #2a1c11 92%, #150e08 92%, #3a2817),
    url(/wallpaper.svg) center top,
    #1f3d38;
}

/* The columns are as wide as the two drawings, so that both are drawn at one scale. The room
   shrinks in a low window, to keep the controls in sight. The variables say where the screen's
   center is from the frame's, in the drawings' units. */
.room {
  --screen-x: -640px;
  --screen-y: 20px;
  display: grid;
  grid-template-columns: 900fr 380fr;
  align-items: start;
  max-width: clamp(50rem, (100dvh - 18.5rem) * 2.56, 100rem);
  margin-inline: auto;
}

.bench {
  display: grid;
  grid-template-columns: 900fr 380fr;
  max-width: 82rem;
  margin-inline: auto;
}
