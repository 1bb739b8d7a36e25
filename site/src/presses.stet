// Presses on buttons, tiles and switches.
