import ./examples { berg }

const single = Key { hand: :main, count: 1, octave: 5 }
const triad = Key { hand: :main, count: 3, octave: 3 }

fn played(steps: [Step]) -> List<Text> {
  var piece = Piece(berg())
  for step in steps { piece.apply(step) }
  piece.chords.map(chord => {
    end = chord.end.map(time => "{time}") else "held"
    "{chord.pitches.map(pitch.name).join(" ")} {chord.start}-{end}"
  })
}

test "each key's chord lasts until that key is lifted" {
  steps = [
    Step { move: :press(triad) },
    Step { wait: 100, move: :press(single) },
    Step { wait: 20, move: :lift(single) },
    Step { wait: 300, move: :press(single) },
    Step { wait: 50, move: :lift(triad) },
  ]

  expect played(steps) == ["G3 B♭3 D3 0-470", "F♯5 100-120", "A5 420-held"]
}

test "a key that's pressed again lets go of its last chord, and a stray lift does nothing" {
  steps = [
    Step { move: :lift(single) },
    Step { move: :press(single) },
    Step { wait: 200, move: :press(single) },
  ]

  expect played(steps) == ["G5 0-200", "B♭5 200-held"]
}

test "a voicing applies to the chords that follow it" {
  steps = [Step { move: :voice(:spread) }, Step { move: :press(triad) }]
  expect played(steps) == ["G3 B♭3 D4 0-held"]
}
