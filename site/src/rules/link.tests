import sha256
import ./examples { berg, berg_link, piece_in, schoenberg_link, webern_link }

test "a piece reads back as it was, with any held keys let go" (seed: Int, steps: List<Step>) {
  var piece = Piece(deck.shuffled(seed))
  for step in steps { piece.apply(step) }
  text = write(piece)
  for key in piece.held.keys() { piece.apply(Step { move: :lift(key) }) }

  expect read(text) == piece
}

// Links that people have sent must go on meaning the same.
test "the text of a link is fixed" {
  key = Key { hand: :main, count: 3, octave: 4 }
  var piece = Piece(berg())
  piece.apply(Step { move: :press(key) })
  piece.apply(Step { wait: 500, move: :lift(key) })
  piece.apply(Step { move: :invite(:reversed) })
  piece.apply(Step { move: :voice(:spread) })

  // The bytes are 24 0 0, 25 1 244, 127 0 0 and 131 0 0.
  expect write(piece) == "{berg_link}GAAAGQH0fwAAgwAA"
}

test "every move keeps the number that it has in links" {
  for number in 0..120 {
    key = Key {
      hand: Hand.all[number / 60],
      count: number % 60 / 10 + 1,
      octave: number % 10 / 2 + 2,
    }

    expect moves[number] == if number % 2 == 0 { Move.press(key) } else { Move.lift(key) }
  }

  kinds: List<Kind> = [:shifted, :flipped, :reversed, :both]
  expect moves[120..122] == [Move.choose(none), Move.invite(none)]
  expect moves[122..130] == kinds.flat_map(kind => [Move.pin(kind), Move.invite(kind)])
  expect moves[130..132] == [Move.voice(:close), Move.voice(:spread)]
  expect moves[132..136] == kinds.map(kind => Move.choose(kind))
  expect moves[136..138] == [Move.move_deck(:up), Move.move_deck(:down)]
}

// A link names only the kind of deck that was picked. So where several decks would do, changing
// which is offered would change the music in old links. This link takes each kind of offer alone,
// and then each kind of partner, for which Webern's row has ties.
test "a link goes on picking the same decks" {
  steps = "NgAANgAAegAANgAANgAAfAAANgAANgAAfgAANgAANgAAgAAAewAANgAAcgAANgAAcgAAfAAA"
    + "fQAANgAAcgAANgAAcgAAgAAAgQAANgAAcgAANgAAcgAAegAAfwAANgAAcgAANgAAcgAAfgAA"
  piece = piece_in(webern_link + steps)
  titles = piece.game.finished.map(round => {
    partner = round.second?.form.title() else "alone"
    "{round.main.form.title()} | {partner}"
  })

  expect titles == [
    "Original | alone",
    "Shifted, up 10 | alone",
    "Flipped, up 11 | alone",
    "Reversed, up 11 | alone",
    "Flipped and reversed | Flipped and reversed, up 2",
    "Flipped, up 2 | Shifted, up 5",
    "Flipped and reversed, up 5 | Shifted, up 6",
    "Shifted, up 4 | Reversed, up 4",
  ]
}

// Three steps in four are presses. The rest are any of the other moves that the first links had, so
// picks come at every point of a pass. The generator is spelled out so that it can never change.
fn old_steps(seed: Int) -> Text {
  var bytes = List<u8>(), drawn = seed
  for _ in 0..300 {
    drawn = drawn * 48_271 % 2_147_483_647
    bytes.push(u8(if drawn % 4 > 0 { drawn / 4 % 60 * 2 } else { 120 + drawn / 4 % 12 }))
    bytes.put_be16(100)
  }

  codec.base64_url(bytes)
}

// The digest came from the program as it was before picks followed their tiles.
test "sixty long links play the pitches that they did when they were made" {
  var pitches = List<u8>()
  for seed in 1..=60 {
    digits = [berg_link, schoenberg_link, webern_link][seed % 3]
    piece = piece_in(digits + old_steps(seed))
    for chord in piece.chords { pitches += chord.pitches.map(sounded => u8(sounded)) }
  }

  expect (pitches.size, codec.hex(sha256.sha256(pitches)[..8])) == (39_068, "a361247b03c61197")
}

test "a link that was cut short keeps its whole steps" {
  expect read("{berg_link}GAAAGQH0GA")?.chords.size == 1
}

test "a damaged link is refused" {
  expect read(each("", "7a269048b13", "7a269048b133", "7a269048b13c", "♭♭♭♭♭")) is none
  expect read(berg_link + each("G!AA", "_wAA", "GP__")) is none
}
