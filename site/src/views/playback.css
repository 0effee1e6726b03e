/* It stands under the frame, as Study the tumble does between throws. Go on takes Pause's place. */
.playback {
  position: absolute;
  inset: auto 0.25rem 1.5% auto;
  display: grid;
  grid-template: "time time time" "back toggle forward" / 1fr 1fr 1fr;
  gap: 0.15rem 0.3rem;
  width: max(29.6% - 0.5rem, 11rem);
  pointer-events: none;
}

.playback > * { pointer-events: auto }

.flown {
  grid-area: time;
  margin: 0;
  font-variant-numeric: lining-nums tabular-nums;
  line-height: 1.2;
  text-align: center;
}

button {
  padding-inline: 0.2rem;
  border: 1px solid var(--brass);
  background: var(--night);
  color: var(--brass);
  touch-action: manipulation;
}

.back { grid-area: back }
#toggle { grid-area: toggle }
.forward { grid-area: forward }

@media (max-width: 44rem) {
  .flown, button { font-size: 0.85rem }
  button { height: auto; min-height: 0; padding-block: 0.2rem }
}
