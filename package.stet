stet 56 sha384:658c0ceddce032c2ec93ad0d6c2df790ca35b82e3f3ce2910de0543e517042ed50e513aa28f6096ac7d51be6bb79e9c1

// The sites that the page may load from or send to. It checks each address against this as it runs (stet doc NEEDS, Pages).
limits site
  may connect to self

  // Nothing else may open a slot, or write over one.
  only site/src/state/game, site/src/state/settings may use Storage

  // A pool that's played by hand overrules the level that was chosen, and asks before it's changed.
  only site/src/state/level may use site/src/state/settings.chosen_help
  only site/src/state/level may use site/src/state/settings.set_help

  // The counts are a secret. The logbook deals a pool only to add up its stars and seals, and the
  // picture and the sheet's view are given a load only once the lids are off.
  only site/src/state/game, site/src/logbook may use site/src/bowls.deal
  only site/src/glide may use site/src/bowls.Load.weight_of
  only site/src/glide, site/src/clues may use site/src/glide.Glide.rebound_of
  only site/src/sheet, site/src/paint/scene, site/src/views/counts may use site/src/bowls.Load.pearls_in
  only site/src/wording, site/src/views/counts may use site/src/sheet.Sheet.is_right

ui site/
