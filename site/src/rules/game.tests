import ./helpers { berg, schoenberg }

fn deal_singly(edit game: Game, taps: Int) {
  for _ in 0..taps { _ = game.deal(:main, 1) }
}

test "offers open at the ninth card, and close at the next pass's first" {
  var game = Game(berg())
  deal_singly(edit game, 8)
  expect game.offers().is_empty()
  deal_singly(edit game, 1)
  expect game.offers().size == 4
  deal_singly(edit game, 3)
  expect game.offers().size == 4
  deal_singly(edit game, 1)
  expect game.offers().is_empty()
}

test "a deck that's chosen early begins where the pass ends, and then repeats" {
  var game = Game(berg())
  deal_singly(edit game, 9)
  game.choose(:shifted)
  expect note.names(game.deal(:main, 6).notes) == "C♯ E♭ F"
  expect note.names(game.deal(:main, 3).notes) == "F A♭ C"
  deal_singly(edit game, 9)
  expect note.names(game.deal(:main, 3).notes) == "F A♭ C"
}

test "a deck that's pinned early waits for the pass to end, and then repeats" {
  var game = Game(berg())
  deal_singly(edit game, 9)
  game.pin(:shifted)
  expect note.names(game.deal(:main, 6).notes) == "C♯ E♭ F"
  expect note.names(game.deal(:main, 3).notes) == "A♭ B E♭"
  deal_singly(edit game, 9)
  expect note.names(game.deal(:main, 3).notes) == "A♭ B E♭"
}

test "between passes, a choice is laid out at once and can be taken back" {
  var game = Game(berg())
  deal_singly(edit game, 12)
  game.choose(:reversed)
  expect note.names(game.round.main.deck.notes[..3]) == "F E♭ C♯"
  game.choose(none)
  expect game.round.main.deck == berg()
}

test "a second hand that's asked for late joins at the next pass, and follows its deck" {
  var game = Game(schoenberg())
  deal_singly(edit game, 7)
  game.invite(:flipped)
  expect game.seated() is none
  deal_singly(edit game, 5)
  expect game.round.second?.form == Form { kind: :flipped, shift: 5 }
  game.choose(:reversed)
  expect game.round.second?.form == Form { kind: :both, shift: 5 }
  expect game.seated() == Kind.flipped
}

test "a partner that doesn't exist can't be asked for" {
  var game = Game(schoenberg())
  game.invite(:reversed)
  game.invite(:shifted)
  expect game.partner == Kind.reversed and game.seated() == Kind.reversed
}

type Turn = deal(Hand, Count) | choose(Kind?) | pin(Kind) | invite(Kind?)

test "whatever is done, each twelve notes in a row are all twelve" (seed: Int, turns: List<Turn>) {
  var game = Game(deck.shuffled(seed)), heard = List<Note>()

  // Going through the turns several times reaches the later passes.
  for turn in turns + turns + turns {
    match turn {
      :deal(hand, count) => heard += game.deal(hand, count).notes
      :choose(kind) => game.choose(kind)
      :pin(kind) => game.pin(kind)
      :invite(kind) => game.invite(kind)
    }
  }

  for twelve in heard.chunks(12) { expect Set.of(twelve).size == twelve.size }
}

// The model is a player who keeps a pick in mind, and makes it only between the passes.
test "an early pick gives the deck that waiting would" (seed: Int, turns: List<Turn>) {
  var eager = Game(deck.shuffled(seed)), patient = Game(deck.shuffled(seed))
  var in_mind: Kind? = none
  for turn in turns + turns + turns {
    match turn {
      :deal(hand, count) => { expect eager.deal(hand, count) == patient.deal(hand, count) }
      :choose(kind) => {
        eager.choose(kind)
        in_mind = kind
      }
      :pin(kind) => {
        // Picking the tile again leaves nothing of an old link's pick.
        eager.pin(kind)
        eager.choose(kind)
        in_mind = kind
      }
      :invite(kind) => {
        eager.invite(kind)
        patient.invite(kind)
      }
    }

    if patient.offers().is_empty() { in_mind = none }
    if patient.is_between_rounds() { patient.choose(in_mind) }
    expect eager.round == patient.round and eager.marked() == in_mind
  }
}
