stet 56 sha384:658c0ceddce032c2ec93ad0d6c2df790ca35b82e3f3ce2910de0543e517042ed50e513aa28f6096ac7d51be6bb79e9c1

// The sites that the page may load from or send to. It checks each address against this as it runs (stet doc NEEDS, Pages).
limits site
  may connect to self

  // The player mustn't learn which move made a hop. So a puzzle's secret only reaches the page
  // through game.stet, and only the desk can ask that for a show.
  only site/src/rules/puzzles may use site/src/rules/acts.stet except site/src/rules/acts.Act.move_count
  only site/src/rules/puzzles may use site/src/rules/codes.stet except site/src/rules/codes.write
  only site/src/game, site/src/rules/saves may use site/src/rules/puzzles.stet
  only site/src/views/desk may use site/src/game.judge

  // The saved rolls would tell as much. Only saving.stet can read them, and only for game.stet.
  only site/src/saving may use Storage
  only site/src/saving may use site/src/rules/saves.stet
  only site/src/game may use site/src/saving.stet except site/src/saving.is_welcomed, site/src/saving.note_welcome

  // No view may use the rules that handle the rolls or give out the stars.
  only site/src/game, site/src/saving, site/src/rules/puzzles, site/src/rules/saves may use site/src/rules/attempts.stet
  only site/src/rules/saves may use site/src/rules/attempts.Progress.from_parts
  only site/src/rules/attempts may use site/src/rules/awards.stet
  only site/src/game, site/src/rules/awards may use site/src/rules/pars.stet
  only site/src/game, site/src/rules/attempts may use site/src/rules/probes.stet
  only site/src/game, site/src/rules/attempts, site/src/rules/pars, site/src/rules/probes may use site/src/rules/fleas.stet

ui site/
