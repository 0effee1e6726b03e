.wall {
  --skirting: 86%;
  --floor: 92%;
  overflow: hidden;
  border-block: 1px solid var(--seam);
  background:
    radial-gradient(ellipse 75% 110% at 45% 45%, transparent 35%, #000a),
    linear-gradient(transparent var(--skirting), #40291a 0, #2a1c11 var(--floor), #150e08 0, #3a2817),
    url(/wallpaper.svg) center top,
    #1f3d38;
}

/* The room shrinks in a low window, to keep the controls in sight. The variables say where the
   screen's center is from the frame's, and how large a unit of the stage is, in the frame's units. */
.room {
  --screen-x: -723.3px;
  --screen-y: 65px;
  --screen-scale: 0.833;
  position: relative;
  display: grid;
  grid-template-columns: 900fr 380fr;
  align-items: start;
  max-width: clamp(50rem, (100dvh - 20.75rem) * 2.56, 100rem);
  margin-inline: auto;
}

/* It stands under the frame, where nothing has to move to make way for it. */
.open-study {
  position: absolute;
  inset: auto 14.8% 1.5% auto;
  border: 1px solid var(--brass);
  background: var(--night);
  color: var(--brass);
  translate: 50%;
}
