stet 56 sha384:658c0ceddce032c2ec93ad0d6c2df790ca35b82e3f3ce2910de0543e517042ed50e513aa28f6096ac7d51be6bb79e9c1

// The sites that the page may load from or send to. It checks each address against this as it runs (stet doc NEEDS, Pages).
limits site
  may connect to self
  // No other module can wipe the album.
  only site/src/shelf, site/src/sound may use Storage
  only site/src/shelf may use Storage.set_file
  // The shelf can be read, and be told of a throw. No other function of it can be called.
  only site/src/shelf may use site/src/shelf.stet except site/src/shelf.state, site/src/shelf.shown, site/src/shelf.album, site/src/shelf.hold_shown, site/src/shelf.keep
  // A view gets only the album's state and what's shown, so it can't give a score away early.
  only site/src/shelf, site/src/game may use site/src/shelf.album, site/src/shelf.hold_shown, site/src/shelf.keep
  // The study can't ask for a throw or a hint, and nothing else can use a trial spin.
  only site/src/app, site/src/views/controls may use site/src/game.throw_or_skip
  only site/src/app, site/src/views/cutter may use site/src/game.take_hint
  only site/src/views/study may use site/src/game.use_trial

ui site/
