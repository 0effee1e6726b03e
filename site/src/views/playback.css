/* It stands under the frame, as Study the tumble does between throws. Go on takes Pause's place. */
.playback {
  position: absolute;
  inset: auto 0.25rem 1.5% auto;
  display: grid;
  grid-template: "time time time" "back toggle forward" / 1fr 1fr 1fr;
  gap: 0.15rem 0.3rem;
  width: max(29.6% - 0.5rem, 11rem);
  pointer-events: none;
}

.playback > * { pointer-events: auto }

.flown {
  grid-area: time;
  place-self: center;
  margin: 0;
  padding-inline: 0.4rem;
  border-radius: var(--radius);
  background: var(--night);
  font-variant-numeric: lining-nums tabular-nums;
  line-height: 1.2;
  text-align: center;
}

.flown span { white-space: nowrap }

button {
  padding-inline: 0.2rem;
  border: 1px solid var(--brass);
  background: var(--night);
  color: var(--brass);
  touch-action: manipulation;
}

.back { grid-area: back }
#toggle { grid-area: toggle }
.forward { grid-area: forward }

@media (max-width: 44rem) {
  .flown, button { font-size: 0.85rem }
  button { height: auto; min-height: 0; padding-block: 0.2rem }
}

/* On a phone they stand on either side of the frame, where nothing flies. */
@media (max-width: 44rem) and (max-aspect-ratio: 4 / 5), (min-width: 35rem) and (max-height: 30rem) {
  .playback {
    inset: 10% 1.5% auto;
    grid-template: "time . toggle" 2.75rem "back . forward" 2.75rem / 25% 1fr 25%;
    gap: 0.6rem 0;
    width: auto;
  }

  .flown { padding-inline: 0; background: none }
  .flown, button { font-size: 0.92rem }
  button { height: 100% }
}
