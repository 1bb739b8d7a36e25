import ./form { Form }
import ./examples { schoenberg }

fn solo() -> Round { Round(Pass(Form {}, schoenberg())) }

// The partner is E♭ A♭ C♯ D E G, C B♭ F♯ F B A.
fn duet() -> Round {
  var round = solo()
  round.seat(Pass(Form { kind: :flipped, shift: 5 }, schoenberg()))
  round
}

fn spelled(handful: Handful) -> Text { "{handful.hand.name}: {note.names(handful.notes)}" }

test "a handful stops at the bottom of the deck" {
  var round = solo()
  expect spelled(round.deal(:main, 4)) == "main: B♭ F C B"
  expect spelled(round.deal(:main, 6)) == "main: A F♯ C♯ E♭ G A♭"
  expect not round.is_complete()
  expect spelled(round.deal(:main, 6)) == "main: D E"
  expect round.is_complete()
}

test "with no second hand, either hand deals from the main deck" {
  expect spelled(solo().peek(:second, 2)) == "main: B♭ F"
}

test "a hand that's ahead stops at its half, and then plays the other's cards" {
  var round = duet()
  expect spelled(round.deal(:main, 4)) == "main: B♭ F C B"
  expect spelled(round.deal(:second, 1)) == "second: E♭"
  expect spelled(round.deal(:main, 4)) == "main: A F♯"
  expect spelled(round.deal(:main, 6)) == "second: A♭ C♯ D E G"
  expect spelled(round.deal(:second, 6)) == "second: C B♭ F♯ F B A"
  expect spelled(round.deal(:second, 1)) == "main: C♯"
  expect not round.is_complete()
  expect spelled(round.deal(:main, 6)) == "main: E♭ G A♭ D E"
  expect round.is_complete()
}

test "a second hand can't join after the first half, or leave once it has played" {
  var alone = solo(), together = duet()
  _ = alone.deal(:main, 6)
  expect alone.can_seat()
  _ = alone.deal(:main, 1)
  expect not alone.can_seat()
  _ = together.deal(:second, 1)
  expect not together.can_seat()
}
