// Going back into a piece. A place in one is the number of taps that come before it.
import ./deck { Deck }
import ./piece { Chord, Piece, Step, Wait }

pub type Stride = tap_back | tap_forward | pass_back | pass_forward

// Where a stride from this place leads.
pub fn place_after(stride: Stride, place: Int, chords: [Chord]) -> Int {
  require 0 <= place <= chords.size
  claim 0 <= result <= chords.size
  claim if stride == :tap_back { result == max(place - 1, 0) }
  claim if stride == :tap_forward { result == min(place + 1, chords.size) }

  match stride {
    :tap_back | :pass_back if place == 0 => place
    :tap_forward | :pass_forward if place == chords.size => place
    :tap_back => place - 1
    :tap_forward => place + 1
    :pass_back => start_of(chords[place - 1].pass, chords)
    :pass_forward => start_of(chords[place].pass + 1, chords)
  }
}

// Passes are counted from 0. One that has no taps yet starts at the end.
pub fn start_of(pass: Int, chords: [Chord]) -> Int {
  chords.find_where(chord => chord.pass >= pass) else chords.size
}

// The piece as it was just before the next tap. It's played again from the top, so it obeys the
// same rules as any other.
pub fn up_to(place: Int, whole: Piece) -> Piece {
  require place >= 0
  claim is_played_through(result) and result.game.original == whole.game.original
  claim result.steps.size <= whole.steps.size and result.steps == whole.steps[..result.steps.size]
  claim result.chords.size <= place
  claim if whole.steps.get(result.steps.size) is some(next) {
    next.move is :press(_) and result.chords.size == place
  }

  var part = Piece(whole.game.original)
  for at, step in whole.steps {
    invariant part.steps == whole.steps[..at] and part.game.original == whole.game.original
    invariant is_played_through(part) and part.chords.size <= place

    if step.move is :press(_) and part.chords.size == place { break }
    part.apply(step)
  }

  part
}

// What would be left of a piece if it were cut at an earlier place. `wait` is the time from its
// last step to the first tap that's dropped.
pub data Cut { kept: Piece, wait: Wait }

// When the first dropped tap began.
pub fn Cut.time(self) -> Int { @kept.time + @wait }

// This is none at the end, where there's nothing to drop.
pub fn cut_at(place: Int, whole: Piece) -> Cut? {
  claim (result is none) == not (0 <= place < whole.chords.size)
  claim if result is some(cut) {
    is_played_through(cut.kept)
      and cut.kept.held.is_empty()
      and cut.kept.time + cut.wait == whole.chords[place].start
  }

  claim if result is some(cut) and is_played_through(whole) {
    cut.kept.chords.size == place and begins_with(whole.chords, cut.kept.chords)
  }

  claim if result is some(cut) {
    then = up_to(place, whole)
    cut.kept.game == then.game
      and cut.kept.voicing == then.voicing
      and every _, i in then.held { cut.kept.chords[i].end == whole.chords[place].start }
  }

  dropped = try whole.chords.get(place)
  var kept = up_to(place, whole)
  spec before = kept
  proof later_steps_keep_taps(whole.game.original, whole.steps, kept.steps.size)
  keys = kept.held.keys()
  for at, key in keys {
    invariant is_played_through(kept)
      and kept.game == before.game
      and kept.voicing == before.voicing
    invariant kept.chords.size == before.chords.size and begins_with(before.chords, kept.chords)
    invariant every held, i in kept.held { keys[at..].has(held) and before.held.get(held) == i }
    invariant every held, i in before.held {
      kept.held.get(held) == i or kept.chords[i].end == dropped.start
    }

    kept.apply(Step { wait: dropped.start - kept.time, move: :lift(key) })
  }

  Cut { wait: dropped.start - kept.time, kept }
}

// Whether the chords begin with these taps, in their notes, octaves and starts.
spec fn begins_with(chords: [Chord], taps: [Chord]) -> Bool {
  taps.size <= chords.size and every i, tap in taps {
    chords[i].handful == tap.handful
      and chords[i].pitches == tap.pitches
      and chords[i].start == tap.start
  }
}

// Whether a piece is just what its steps make, when they're played straight through.
spec fn is_played_through(piece: Piece) -> Bool {
  played(piece.game.original, piece.steps) is some(again) and identical(again, piece)
}

spec fn played(original: Deck, steps: [Step]) -> Piece? {
  last = steps.last() else return Piece(original)
  after(try played(original, steps[..steps.size - 1]), last)
}

// To a proof, this is none if the step runs out of memory or overflows the time.
fn after(take piece: Piece, step: Step) -> Piece? {
  piece.apply(step)
  piece
}

// There's no way to make a piece but to begin one and add steps, so every piece is played through.
pub proof fn stays_played_through(piece: Piece, step: Step) {
  claim is_played_through(Piece(piece.game.original))
  claim if is_played_through(piece) and after(piece, step) returns some(next) {
    is_played_through(next)
  }
}

proof fn later_steps_keep_taps(original: Deck, steps: [Step], count: Int) {
  require 0 <= count <= steps.size
  claim if played(original, steps) is some(whole) {
    played(original, steps[..count]) is some(part) and begins_with(whole.chords, part.chords)
  }

  if count < steps.size {
    later_steps_keep_taps(original, steps[..steps.size - 1], count)
  }
}
