import ./examples { berg, schoenberg, webern }

fn deal_singly(edit game: Game, taps: Int) {
  for _ in 0..taps { _ = game.deal(:main, 1) }
}

test "offers open at the ninth card, and close at the next pass's first" {
  var game = Game(berg())
  deal_singly(edit game, 8)
  expect game.offers().is_empty()
  deal_singly(edit game, 1)
  expect game.offers().size == 4
  deal_singly(edit game, 3)
  expect game.offers().size == 4
  deal_singly(edit game, 1)
  expect game.offers().is_empty()
}

test "a deck that's chosen early begins where the pass ends, and then repeats" {
  var game = Game(berg())
  deal_singly(edit game, 9)
  game.choose(:shifted)
  expect note.names(game.deal(:main, 6).notes) == "C♯ E♭ F"
  expect note.names(game.deal(:main, 3).notes) == "F A♭ C"
  deal_singly(edit game, 9)
  expect note.names(game.deal(:main, 3).notes) == "F A♭ C"
}

test "a deck that's pinned early waits for the pass to end, and then repeats" {
  var game = Game(berg())
  deal_singly(edit game, 9)
  game.pin(:shifted)
  expect note.names(game.deal(:main, 6).notes) == "C♯ E♭ F"
  expect note.names(game.deal(:main, 3).notes) == "A♭ B E♭"
  deal_singly(edit game, 9)
  expect note.names(game.deal(:main, 3).notes) == "A♭ B E♭"
}

test "between passes, a choice is laid out at once and can be taken back" {
  var game = Game(berg())
  deal_singly(edit game, 12)
  game.choose(:reversed)
  expect note.names(game.round.main.deck.notes[..3]) == "F E♭ C♯"
  game.choose(none)
  expect game.round.main.deck == berg()
}

test "a second hand that's asked for late joins at the next pass, and follows its deck" {
  var game = Game(schoenberg())
  deal_singly(edit game, 7)
  game.invite(:flipped)
  expect game.seated() is none
  deal_singly(edit game, 5)
  expect game.round.second?.form == Form { kind: :flipped, shift: 5 }
  game.choose(:reversed)
  expect game.round.second?.form == Form { kind: :both, shift: 5 }
  expect game.seated() == Kind.flipped
}

test "a partner that doesn't exist can't be asked for" {
  var game = Game(schoenberg())
  game.invite(:reversed)
  game.invite(:shifted)
  expect game.partner == Kind.reversed and game.seated() == Kind.reversed
}

test "a moved deck replaces a pick, marks no tile, and comes round again" {
  var game = Game(berg())
  deal_singly(edit game, 12)
  game.choose(:flipped)
  game.move_deck(:up)
  game.move_deck(:down)
  expect game.round.main.form == game.offers()[1].form and game.marked() is none
  game.move_deck(:up)
  for _ in 0..2 {
    expect note.names(game.deal(:main, 3).notes) == "F♯ E♭ B"
    deal_singly(edit game, 9)
  }
}

test "the deck doesn't move once either hand has dealt, and a pick stays" {
  var game = Game(berg())
  game.invite(:reversed)
  (first, direction) = (each(Hand.all), each(Direction.all))
  for _ in 0..23 {
    _ = game.deal(first, 1)
    game.choose(:flipped)
    before = copy game
    game.move_deck(direction)
    expect game == before
  }
}

test "every kind of partner moves with the main deck" (seed: Int, directions: List<Direction>) {
  var game = Game(each(webern(), deck.shuffled(seed)))
  game.invite(each(Kind.all))
  for direction in directions {
    before = copy game.round
    game.move_deck(direction)
    semitones = if direction == :up { 1 } else { 11 }
    expect game.round.main.deck.notes == before.main.deck.notes.map(it => (it + semitones) % 12)
    expect game.round.second?.form == before.second?.form.moved(direction)
  }
}

type Turn = deal(Hand, Count) | choose(Kind?) | pin(Kind) | invite(Kind?) | move_deck(Direction)

test "whatever is done, each twelve notes in a row are all twelve" (seed: Int, turns: List<Turn>) {
  var game = Game(deck.shuffled(seed)), heard = List<Note>()

  // Going through the turns several times reaches the later passes.
  for turn in turns + turns + turns {
    match turn {
      :deal(hand, count) => heard += game.deal(hand, count).notes
      :choose(kind) => game.choose(kind)
      :pin(kind) => game.pin(kind)
      :invite(kind) => game.invite(kind)
      :move_deck(direction) => game.move_deck(direction)
    }
  }

  for twelve in heard.chunks(12) { expect Set.of(twelve).size == twelve.size }
}

// The model is a player who keeps a pick in mind, and makes it only between the passes.
test "an early pick gives the deck that waiting would" (seed: Int, turns: List<Turn>) {
  var eager = Game(deck.shuffled(seed)), patient = Game(deck.shuffled(seed))
  var in_mind: Kind? = none, is_moved = false
  for turn in turns + turns + turns {
    if turn is not :invite(_) {
      is_moved = turn is :move_deck(_) and patient.round.heard.is_empty()
    }

    match turn {
      :deal(hand, count) => { expect eager.deal(hand, count) == patient.deal(hand, count) }
      :choose(kind) => {
        eager.choose(kind)
        in_mind = kind
      }
      :pin(kind) => {
        // Picking the tile again leaves nothing of an old link's pick.
        eager.pin(kind)
        eager.choose(kind)
        in_mind = kind
      }
      :invite(kind) => {
        eager.invite(kind)
        patient.invite(kind)
      }
      :move_deck(direction) => {
        eager.move_deck(direction)
        if is_moved { patient.move_deck(direction) }
      }
    }

    if patient.offers().is_empty() or is_moved { in_mind = none }
    if patient.is_between_rounds() and not is_moved { patient.choose(in_mind) }
    expect eager.round == patient.round and eager.marked() == in_mind
  }
}
