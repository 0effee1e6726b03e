/* It stands under the frame, as Study the tumble does between throws, and 29.6% is the frame's share
   of the room. Go on takes Pause's place. */
.playback {
  position: absolute;
  inset: auto 0.25rem 1.5% auto;
  display: grid;
  grid-template: "time time time" "back toggle forward" / 1fr 1fr 1fr;
  gap: 0.15rem 0.3rem;
  width: max(29.6% - 0.5rem, 11rem);
  pointer-events: none;
}

.playback > * { pointer-events: auto }

.flown {
  grid-area: time;
  place-self: center;
  margin: 0;
  padding-inline: 0.4rem;
  border-radius: var(--radius);
  background: var(--night);
  font-variant-numeric: lining-nums tabular-nums;
  line-height: 1.2;
  text-align: center;
}

.flown span { white-space: nowrap }

button {
  padding-inline: 0.2rem;
  border: 1px solid var(--brass);
  background: var(--night);
  color: var(--brass);
  touch-action: manipulation;
}

.back { grid-area: back }
.toggle { grid-area: toggle }
.forward { grid-area: forward }
