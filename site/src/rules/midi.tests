import codec
import ./helpers { berg }
import ./piece { Key, Step }

fn piece_of(steps: [Step]) -> Piece {
  var piece = Piece(berg())
  for step in steps { piece.apply(step) }
  piece
}

test "lengths are written as in the MIDI standard's examples" {
  expect [0, 0x7f, 0x80, 0x3fff, 0x4000].map(n => codec.hex(variable_length(n)))
    == ["00", "7f", "8100", "ff7f", "818000"]
}

test "a note from each hand gives the file that was worked out by hand" {
  main = Key { hand: :main, count: 1, octave: 4 }
  second = Key { hand: :second, count: 1, octave: 2 }
  steps = [
    Step { move: :invite(:reversed) },
    Step { move: :press(main) },
    Step { wait: 100, move: :press(second) },
    Step { wait: 200, move: :lift(main) },
    Step { wait: 1, move: :lift(second) },
  ]

  header = "4d546864 00000006 0000 0001 01f4 4d54726b 00000015"
  track = "00 904350 64 912950 8148 804300 01 812900 00ff2f00"
  expect codec.hex(write(piece_of(steps))) == "{header}{track}".replace(" ", "")
}

test "a pitch that's still held is ended before it's struck again" {
  held = Key { hand: :main, count: 1, octave: 4 }
  high = Key { hand: :main, count: 6, octave: 6 }
  steps = [held, high, high].map(key => Step { move: :press(key) }) + [
    Step { wait: 9, move: :press(Key { ..held, count: 2 }) },
    Step { wait: 5, move: :lift(held) },
  ]
  expect tones(piece_of(steps)).filter(tone => tone.pitch == 67).map(tone => (tone.start, tone.end))
    == [(0, 9), (9, 14)]
}
