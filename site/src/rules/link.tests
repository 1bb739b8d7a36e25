import ./helpers { berg }

const berg_digits = "7a269048b135"

test "a piece reads back as it was, with any held keys let go" (seed: Int, steps: List<Step>) {
  var piece = Piece(deck.shuffled(seed))
  for step in steps { piece.apply(step) }
  text = write(piece)
  for key in piece.held.keys() { piece.apply(Step { move: :lift(key) }) }

  expect read(text) == piece
}

// Links that people have sent must go on meaning the same.
test "the text of a link is fixed" {
  key = Key { hand: :main, count: 3, octave: 4 }
  var piece = Piece(berg())
  piece.apply(Step { move: :press(key) })
  piece.apply(Step { wait: 500, move: :lift(key) })
  piece.apply(Step { move: :invite(:reversed) })
  piece.apply(Step { move: :voice(:spread) })

  // The bytes are 24 0 0, 25 1 244, 127 0 0 and 131 0 0.
  expect write(piece) == "{berg_digits}GAAAGQH0fwAAgwAA"
}

test "a link that was cut short keeps its whole steps" {
  expect read("{berg_digits}GAAAGQH0GA")?.chords.size == 1
}

test "a damaged link is refused" {
  expect read(each("", "7a269048b13", "7a269048b133", "7a269048b13c", "♭♭♭♭♭")) is none
  expect read(berg_digits + each("G!AA", "_wAA", "GP__")) is none
}
