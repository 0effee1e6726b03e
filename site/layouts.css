/* The layouts. No other sheet has a query about the window's size.

   Layout        The frame          The dials                  Throw
   wide          beside the stage   in a row under the room    by the dials
   medium        beside the stage   in two rows under it       by the dials
   small window  beside the stage   packed under it            pinned to the window
   upright       above the stage    packed under it            pinned to the window
   sideways      above the stage    packed beside it           pinned to the window

   The last two are a phone's, and are both "stacked". The last three are all "compact". A small
   window is one that's narrow but is neither of the phone's shapes, such as 520 by 520.

   CSS can't name a condition in all the browsers that Stet supports, so those two groups repeat their
   members' conditions. Each block builds on the ones above it that apply. This sheet comes before the
   views' own, so a selector here names a parent to outweigh theirs. */

/* WIDE. The stage is just to the left of the frame, and their tops are level. calc() can't read or
   make an fr, so the shares restate the columns. */
.room {
  grid-template-columns: 900fr 380fr;
  --frame-share: calc(380 / (900 + 380));
  --stage-share: calc(1 - var(--frame-share));
  --stage-x: calc(-1 * var(--stage-span));
  --stage-y: 0;
}

/* Each part of the bench has an area, which the layouts below move about. */
.bench { grid-template: "notice notice" "controls cutter" "cuttings cuttings" / 900fr 380fr }
.bench .controls { grid-area: controls; grid-template: "arc globe axis spin" / 1fr 0.8fr 1.25fr 1.2fr }
.bench .unloaded { grid-area: notice }
.bench .arc { grid-area: arc }
.bench .stand { grid-area: globe }
.bench .axis { grid-area: axis }
.bench .spin { grid-area: spin }
.bench .cutter { grid-area: cutter }
.bench .cuttings { grid-area: cuttings }

/* MEDIUM, or narrower. */
@media (max-width: 70rem) {
  .bench { grid-template-columns: 3fr 2fr }
  .bench .controls { grid-template: "arc spin" "globe axis" / 1fr 1.3fr }
  .bench .stand { justify-self: center; width: min(100%, 12rem); margin: 0 }
  .bench .cutter { align-self: start }
}

/* SHORT SLIDERS, from the narrow end of medium down. Their buttons move to their ends. */
@media (max-width: 52rem), (max-height: 30rem) {
  .parlor .dial { grid-template-columns: auto 1fr auto }
  .dial .name, .dial .reading { grid-area: 1 / 1 / 2 / 4; margin: 0 }
  .dial input { grid-area: 2 / 2; height: 2rem }
  .dial .marks { grid-column: 2; top: -0.25rem }
}

/* NARROW, which every small window is. The title has its own row, and the room's buttons shrink. */
@media (max-width: 44rem) {
  .parlor > header { flex-wrap: wrap; gap: 0 0.25rem; padding: 0.4rem 0.75rem 0.2rem }
  .parlor h1 { width: 100%; font-size: 1.3rem }
  .parlor .tally { margin-right: auto }
  .room .open-study { min-height: 0; padding: 0.2rem 0.4rem; font-size: 0.85rem }
  .playback .flown, .playback button { font-size: 0.85rem }
  .playback button { height: auto; min-height: 0; padding-block: 0.2rem }
}

/* NARROWEST. The top row closes up, to leave the sound switch its place even in a wide font. */
@media (max-width: 27rem) {
  .parlor .tally, .parlor > header button:not(.icon) { font-size: clamp(0.85rem, 3.85vw, 1rem) }
  .parlor > header button:not(.icon) { padding-inline: 0.3rem }
}

/* COMPACT, which is narrow or sideways. */
@media (max-width: 44rem), (min-width: 35rem) and (max-height: 30rem) {
  /* The dials take their places in the bench's own grid, so that all five fit on the first screen. */
  .bench {
    grid-template:
      "notice notice" "arc axis" "spin axis" "cutter cutter" "cuttings cuttings" "globe globe" / 50% 50%;
    padding-bottom: 4rem;
  }

  .bench .controls { display: contents }
  .bench .stand { justify-self: center; width: 11rem; margin: 0.5rem 0 }
  .controls section { gap: 0; margin-block: 0.3rem; padding-inline: 0.75rem; border: 0 }
  .controls .spin { margin-top: 0 }
  .controls h2 { position: absolute; clip-path: inset(50%) }
  .controls .note { font-size: 0.85rem }
  .parlor .unloaded { padding-block: 0.15rem; font-size: 0.85rem }

  .bench .cutter { gap: 0.2rem; padding: 0.5rem 0.75rem; border-block: 1px solid var(--seam) }
  .cutter .verdict { min-height: 3.4rem }
  .cutter .score strong { font-size: 1.35rem }

  .controls .throw {
    position: fixed;
    inset: auto 0.75rem 0.5rem calc(var(--room-width, 0px) + 0.75rem);
    z-index: 1;
    min-height: 2.9rem;
    box-shadow: 0 0.25rem 0 0.75rem var(--night);
  }

  /* Throw mustn't hide the focus. */
  :root { scroll-padding-bottom: 5rem }

  .parlor .study { padding: 0.2rem 0.9rem 0.7rem }
  .study .outcome p { flex-wrap: wrap; gap: 0 0.5rem; font-size: 1.05rem; line-height: 1.2 }
}

/* STACKED, which is upright or sideways. The room stays in sight while the bench scrolls. */
@media (max-width: 44rem) and (max-aspect-ratio: 4 / 5), (min-width: 35rem) and (max-height: 30rem) {
  main { --room-height: min(105vw, 50dvh) }

  main .wall {
    --skirting: calc(var(--room-height) * 0.92);
    --floor: calc(var(--room-height) * 0.96);
    position: sticky;
    top: 0;
    z-index: 1;
  }

  /* The frame is centered above the stage, and hangs a little way over its top. */
  .wall .room {
    --frame-share: 0.46;
    --stage-share: 1;
    --overhang-share: 0.04;
    --stage-x: calc((var(--frame-width) - var(--stage-span)) / 2);
    --stage-y: calc(var(--frame-height) - var(--room-span) * var(--overhang-share));
    display: flex;
    flex-direction: column-reverse;
    align-items: center;
    max-width: calc(var(--room-height) / 1.05);
  }

  .room .portrait { width: calc(var(--frame-share) * 100%); margin-bottom: calc(var(--overhang-share) * -100%) }

  /* The room's buttons stand on either side of the frame, where nothing flies. */
  .room .open-study {
    inset: 19% 13.5% auto auto;
    width: 23%;
    height: auto;
    padding: 0.4rem 0.2rem;
    font-size: 0.92rem;
    line-height: 1.15;
    white-space: normal;
  }

  .room .playback {
    inset: 10% 1.5% auto;
    grid-template: "time . toggle" 2.75rem "back . forward" 2.75rem / 25% 1fr 25%;
    gap: 0.6rem 0;
    width: auto;
  }

  .playback .flown { padding-inline: 0; background: none }
  .playback .flown, .playback button { font-size: 0.92rem }
  .playback button { height: 100% }
}

/* UPRIGHT. */
@media (max-width: 44rem) and (max-aspect-ratio: 4 / 5) {
  /* The bench passes under the room, which mustn't hide the focus. */
  .bench * { scroll-margin-top: calc(var(--room-height) + 2rem) }

  /* In the study, the poses stand under the profile. */
  .study dl { justify-content: space-between; gap: 0 }
  .study dl div { flex-direction: column; align-items: center; line-height: 1.25 }
  .study .pictures { --height: max(100dvh - 21rem, 12rem); flex-wrap: wrap }
  .study figure { max-width: min(var(--height) * 0.36, 48%) }
  .study .tracing { flex: 100%; max-width: none }
  .study .tracing svg { max-width: calc(var(--height) * 0.64); margin-inline: auto }
}

/* SIDEWAYS. */
@media (min-width: 35rem) and (max-height: 30rem) {
  .parlor > header { flex-wrap: nowrap; gap: 0.25rem; height: 2.75rem; min-height: 0; padding: 0 0.75rem }
  .parlor h1 { width: auto; font-size: 1.15rem; line-height: 1 }
  .parlor .tally { margin-right: 0.5rem }

  main {
    --room-height: min(100dvh - 2.75rem - 2px, 52vw);
    --room-width: calc(var(--room-height) / 1.05);
    display: grid;
    grid-template-columns: var(--room-width) minmax(0, 1fr);
  }

  main .wall { height: 100dvh }
  .bench { align-content: start; width: 100% }

  /* Throw isn't in front of the room here, so a throw needn't scroll it clear. */
  .wall .room { scroll-margin-bottom: -5rem }

  /* In the study, all but the pictures shares two rows. */
  .parlor .study { grid-template-columns: 1fr 19.5rem; gap: 0.2rem 1rem }
  .study > header, .study dl { grid-area: 1 / 1 / 2 / 3 }
  .study h2 { flex: none }
  .study dl { align-self: center; gap: 0 1rem; margin-inline: 6.5rem 3rem; font-size: 0.92rem }
  .study .pictures { grid-column: 1 / 3 }
  .study figure { max-width: calc(100dvh - 11rem) }
}
