stet 56 sha384:658c0ceddce032c2ec93ad0d6c2df790ca35b82e3f3ce2910de0543e517042ed50e513aa28f6096ac7d51be6bb79e9c1

// The sites that the page may load from or send to. It checks each address against this as it runs (stet doc NEEDS, Pages).
limits site
  may connect to self

  // Only a hint may ask about the secret room, and only its button and its key ask for one.
  only site/src/rules/hints may use site/src/rules/puzzle.Puzzle.first_mistake
  only site/src/hinting may use site/src/rules/hints.hint_for
  only site/src/commands, site/src/views/toolbar may use site/src/hinting.ask

  // The solver could work the room out from its clues, so it's kept for hints and for making rooms.
  only site/src/rules/generator, site/src/rules/hints may use site/src/rules/solver.stet
  only site/src/rules/solver may use site/src/rules/log_reasoning.stet, site/src/rules/furniture_reasoning.stet

  // Whoever can make a puzzle can compare it with the real one, and so test a guess.
  only site/src/rules/generator may use site/src/rules/puzzle.Puzzle.new
  only site/src/rules/house may use site/src/rules/generator.Draft.new

ui site/
