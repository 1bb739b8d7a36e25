import ./deck
import ./examples { eight_taps }
import ./link
import ./piece { Key }

test "each stride goes a tap or a pass, and stops at the ends" {
  chords = eight_taps().chords
  expect Stride.all.map(stride => List.filled_by(9, place => place_after(stride, place, chords)))
    == [
      [0, 0, 1, 2, 3, 4, 5, 6, 7],
      [1, 2, 3, 4, 5, 6, 7, 8, 8],
      [0, 0, 0, 0, 3, 3, 3, 3, 7],
      [3, 3, 3, 7, 7, 7, 7, 8, 8],
    ]
}

test "a pass with no taps starts at the end, and an empty piece has one place" {
  chords = eight_taps().chords[..7]
  expect start_of(2, chords) == 7 and place_after(:pass_back, 7, chords) == 3
  expect place_after(each(Stride.all), 0, []) == 0
}

test "a chord that's held at the cut ends when the first dropped tap began" {
  (place, end, wait) = each((4, 4000, 0), (5, 5000, 0), (6, 5500, 500))
  cut = cut_at(place, eight_taps()) else panic("this is an earlier place")
  expect cut.kept.chords[3].end == end and cut.wait == wait
}

// With few keys, lifts often meet their presses.
fn on_few_keys(step: Step) -> Step {
  match step.move {
    :press(key) => Step { ..step, move: :press(Key { ..key, count: 3 + key.count % 2, octave: 4 }) }
    :lift(key) => Step { ..step, move: :lift(Key { ..key, count: 3 + key.count % 2, octave: 4 }) }
    else => step
  }
}

test "a cut at any place leaves what a player had just before the next tap" (
  seed: Int,
  steps: List<Step>,
) {
  var whole = Piece(deck.shuffled(seed)), moments = List<Piece>()
  for step in (steps + steps + steps).map(on_few_keys) {
    if step.move is :press(_) { moments.push(whole) }
    whole.apply(step)
  }

  expect cut_at(moments.size, whole) is none
  for place, moment in moments {
    Cut { kept, wait } = cut_at(place, whole) else panic("this is an earlier place")
    time = whole.chords[place].start
    expect kept.game == moment.game and kept.voicing == moment.voicing and kept.held.is_empty()
    expect kept.time + wait == time
    expect kept.chords.map(chord => (chord.pitches, chord.start, chord.end))
      == whole.chords[..place].map(it => (it.pitches, it.start, some(min(it.end else time, time))))

    // Nothing but the lifts of held keys follows the steps that were kept.
    expect kept.steps.size == moment.steps.size + moment.held.size
    expect link.read(link.write(kept)) == kept
  }
}

test "a pass stride goes to the nearest place where no card of a pass is dealt, or to the end" (
  steps: List<Step>,
) {
  var whole = Piece(deck.shuffled(1)), starts = List<Int>()
  for step in steps + steps + steps + steps {
    if step.move is :press(_) and whole.game.round.heard.is_empty() {
      starts.push(whole.chords.size)
    }

    whole.apply(step)
  }

  end = whole.chords.size
  for place in 0..=end {
    expect place_after(:pass_back, place, whole.chords)
      == (starts.last_where(it => it < place) else 0)
    expect place_after(:pass_forward, place, whole.chords)
      == (starts.first_where(it => it > place) else end)
  }
}
