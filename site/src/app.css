header {
  display: flex;
  align-items: center;
  gap: 0.5rem 1rem;
  max-width: 82rem;
  min-height: 3.25rem;
  margin-inline: auto;
  padding-inline: 1.25rem;
}

h1 { margin: 0 auto 0 0; color: var(--brass); font-size: 1.5rem; font-style: italic; font-weight: 400 }

.tally { display: flex; align-items: center; gap: 0.4rem; color: var(--brass); white-space: nowrap }
.tally :global(svg) { fill: currentColor }

.wall {
  --skirting: 86%;
  --floor: 92%;
  overflow: hidden;
  border-block: 1px solid var(--seam);
  background:
    radial-gradient(ellipse 75% 110% at 45% 45%, transparent 35%, #000a),
    linear-gradient(transparent var(--skirting), #40291a 0, #2a1c11 var(--floor), #150e08 0, #3a2817),
    url(/wallpaper.svg) center top,
    #1f3d38;
}

/* The room shrinks in a low window, to keep the controls in sight. The variables say where the
   screen's center is from the frame's, and how large a unit of the stage is, in the frame's units. */
.room {
  --screen-x: -723.3px;
  --screen-y: 65px;
  --screen-scale: 0.833;
  position: relative;
  display: grid;
  grid-template-columns: 900fr 380fr;
  align-items: start;
  max-width: clamp(50rem, (100dvh - 20.75rem) * 2.56, 100rem);
  margin-inline: auto;
}

/* It stands under the frame, where nothing has to move to make way for it. */
.open-study {
  position: absolute;
  inset: auto 14.8% 1.5% auto;
  border: 1px solid var(--brass);
  background: var(--night);
  color: var(--brass);
  translate: 50%;
}

.bench {
  display: grid;
  grid-template-columns: 900fr 380fr;
  max-width: 82rem;
  margin-inline: auto;
}

@media (max-width: 70rem) {
  .bench { grid-template-columns: 3fr 2fr }
}

@media (max-width: 44rem) {
  header { flex-wrap: wrap; gap: 0 0.25rem; padding: 0.4rem 0.75rem 0.2rem }
  h1 { width: 100%; font-size: 1.3rem }
  .tally { margin-right: auto }
  .open-study { min-height: 0; padding: 0.2rem 0.4rem; font-size: 0.85rem }
}

/* On a narrow phone the row closes up, to leave the sound switch its place even in a wide font. */
@media (max-width: 27rem) {
  .tally, header button:not(.icon) { font-size: clamp(0.85rem, 3.85vw, 1rem) }
  header button:not(.icon) { padding-inline: 0.3rem }
}

/* A narrow bench has a row for the notice, then the dials, and room at its end for the Throw button. */
@media (max-width: 44rem), (min-width: 35rem) and (max-height: 30rem) {
  .bench {
    grid-template-areas:
      "notice notice" "arc axis" "spin axis" "cutter cutter" "cuttings cuttings" "globe globe";
    grid-template-columns: 50% 50%;
    padding-bottom: 4rem;
  }
}

/* On a phone the frame hangs above the stage, and both stay in sight while the bench scrolls. */
@media (max-width: 44rem) and (max-aspect-ratio: 4 / 5), (min-width: 35rem) and (max-height: 30rem) {
  main { --room-height: min(105vw, 50dvh) }

  .wall {
    --skirting: calc(var(--room-height) * 0.92);
    --floor: calc(var(--room-height) * 0.96);
    position: sticky;
    top: 0;
    z-index: 1;
  }

  .room {
    --screen-x: -76.5px;
    --screen-y: 449.4px;
    --screen-scale: 0.765;
    display: flex;
    flex-direction: column-reverse;
    align-items: center;
    max-width: calc(var(--room-height) / 1.05);
  }

  .open-study {
    inset: 19% 13.5% auto auto;
    width: 23%;
    height: auto;
    padding: 0.4rem 0.2rem;
    font-size: 0.92rem;
    line-height: 1.15;
    white-space: normal;
  }
}

/* When it's upright the bench passes under the room, which mustn't hide the focus. */
@media (max-width: 44rem) and (max-aspect-ratio: 4 / 5) {
  .bench :global(*) { scroll-margin-top: calc(var(--room-height) + 2rem) }
}

/* When it's sideways the bench is beside the room. */
@media (min-width: 35rem) and (max-height: 30rem) {
  header { flex-wrap: nowrap; gap: 0.25rem; height: 2.75rem; min-height: 0; padding: 0 0.75rem }
  h1 { width: auto; font-size: 1.15rem; line-height: 1 }
  .tally { margin-right: 0.5rem }

  main {
    --room-height: min(100dvh - 2.75rem - 2px, 52vw);
    --room-width: calc(var(--room-height) / 1.05);
    display: grid;
    grid-template-columns: var(--room-width) minmax(0, 1fr);
  }

  .wall { height: 100dvh }
  .bench { align-content: start; width: 100% }

  /* The Throw button isn't in front of the room here, so a throw needn't scroll it clear. */
  .room { scroll-margin-bottom: -5rem }
}
