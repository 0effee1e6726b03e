header {
  display: flex;
  align-items: center;
  gap: 0.5rem 1rem;
  max-width: 82rem;
  min-height: 3.25rem;
  margin-inline: auto;
  padding-inline: 1.25rem;
}

h1 { margin: 0 auto 0 0; color: var(--brass); font-size: 1.5rem; font-style: italic; font-weight: 400 }

.tally { display: flex; align-items: center; gap: 0.4rem; color: var(--brass); white-space: nowrap }
.tally :global(svg) { fill: currentColor }

.wall {
  --skirting: 86%;
  --floor: 92%;
  overflow: hidden;
  border-block: 1px solid var(--seam);
  background:
    radial-gradient(ellipse 75% 110% at 45% 45%, transparent 35%, #000a),
    linear-gradient(transparent var(--skirting), #40291a 0, #2a1c11 var(--floor), #150e08 0, #3a2817),
    url(/wallpaper.svg) center top,
    #1f3d38;
}

/* The columns are as wide as the two drawings, so that both are drawn at one scale. The room
   shrinks in a low window, to keep the controls in sight. The variables say where the screen's
   center is from the frame's, in the drawings' units. */
.room {
  --screen-x: -640px;
  --screen-y: 20px;
  position: relative;
  display: grid;
  grid-template-columns: 900fr 380fr;
  align-items: start;
  max-width: clamp(50rem, (100dvh - 20.75rem) * 2.56, 100rem);
  margin-inline: auto;
}

/* It stands under the frame, where nothing has to move to make way for it. */
.open-study {
  position: absolute;
  inset: auto 14.8% 1.5% auto;
  border: 1px solid var(--brass);
  background: var(--night);
  color: var(--brass);
  translate: 50%;
}

.bench {
  display: grid;
  grid-template-columns: 900fr 380fr;
  max-width: 82rem;
  margin-inline: auto;
}

@media (max-width: 70rem) {
  .bench { grid-template-columns: 3fr 2fr }
}

@media (max-width: 44rem) {
  header { flex-wrap: wrap; gap: 0 0.25rem; padding: 0.4rem 0.75rem 0.2rem }
  h1 { width: 100%; font-size: 1.3rem }
  .tally { margin-right: auto }
  .bench { grid-template-columns: 100%; padding-bottom: 4.5rem }
}

/* On a phone the frame hangs above the stage, if there's the height to see both. */
@media (max-width: 44rem) and (max-aspect-ratio: 4 / 5) {
  .wall { --skirting: 92%; --floor: 96% }

  .room {
    --screen-x: 0px;
    --screen-y: 400px;
    display: flex;
    flex-direction: column-reverse;
    align-items: center;
  }

  .open-study { inset: 30% 13.5% auto auto; width: 23%; padding: 0.3rem; line-height: 1.15; white-space: normal }
}
