.wall {
  --skirting: 86%;
  --floor: 92%;
  overflow: hidden;
  border-block: 1px solid var(--seam);
  background:
    radial-gradient(ellipse 75% 110% at 45% 45%, transparent 35%, #000a),
    linear-gradient(transparent var(--skirting), #40291a 0, #2a1c11 var(--floor), #150e08 0, #3a2817),
    url(/wallpaper.svg) center top,
    #1f3d38;
}

/* The room shrinks in a low window, to keep the controls in sight. */
.room {
  position: relative;
  display: grid;
  align-items: start;
  max-width: clamp(50rem, (100dvh - 20.75rem) * 2.56, 100rem);
  margin-inline: auto;
}

/* A cutout is carried from the screen to the frame, so portrait.css needs to know where the screen's
   center is from the profile's, and how large a unit of the stage is. All are in the frame's units.
   room.stet gives each picture's measurements. layouts.css gives their shares of the room's width, and
   --stage-x and --stage-y, which lead from the frame's top left corner to the stage's. */
.room {
  --room-span: calc(var(--frame-width) / var(--frame-share));
  --stage-span: calc(var(--room-span) * var(--stage-share));
  --screen-scale: calc(var(--stage-span) / var(--stage-width));
  --screen-x: calc(var(--stage-x) + var(--screen-from-left) * var(--screen-scale) - var(--profile-from-left));
  --screen-y: calc(var(--stage-y) + var(--screen-from-top) * var(--screen-scale) - var(--profile-from-top));
}

/* It stands under the frame, where nothing has to move to make way for it. 14.8% is half of the
   frame's share. */
.open-study {
  position: absolute;
  inset: auto 14.8% 1.5% auto;
  border: 1px solid var(--brass);
  background: var(--night);
  color: var(--brass);
  translate: 50%;
}
