// Going back into a piece. A place in one is the number of taps that come before it.
import ./piece { Chord, Piece, Step, Wait }

pub type Stride = tap_back | tap_forward | pass_back | pass_forward

// Where a stride from this place leads.
pub fn place_after(stride: Stride, place: Int, chords: [Chord]) -> Int {
  require 0 <= place <= chords.size

  match stride {
    :tap_back | :pass_back if place == 0 => place
    :tap_forward | :pass_forward if place == chords.size => place
    :tap_back => place - 1
    :tap_forward => place + 1
    :pass_back => start_of(chords[place - 1].pass, chords)
    :pass_forward => start_of(chords[place].pass + 1, chords)
  }
}

// Passes are counted from 0. One that has no taps yet starts at the end.
pub fn start_of(pass: Int, chords: [Chord]) -> Int {
  chords.find_where(chord => chord.pass >= pass) else chords.size
}

// The piece as it was just before the next tap. It's played again from the top, so it obeys the
// same rules as any other.
pub fn up_to(place: Int, whole: Piece) -> Piece {
  var part = Piece(whole.game.original)
  for step in whole.steps {
    if step.move is :press(_) and part.chords.size == place { break }
    part.apply(step)
  }

  part
}

// What would be left of a piece if it were cut at an earlier place. `wait` is the time from its
// last step to the first tap that's dropped.
pub data Cut { kept: Piece, wait: Wait }

// When the first dropped tap began.
pub fn Cut.time(self) -> Int { @kept.time + @wait }

// This is none at the end, where there's nothing to drop.
pub fn cut_at(place: Int, whole: Piece) -> Cut? {
  dropped = try whole.chords.get(place)
  var kept = up_to(place, whole)
  for key in kept.held.keys() {
    kept.apply(Step { wait: dropped.start - kept.time, move: :lift(key) })
  }

  Cut { wait: dropped.start - kept.time, kept }
}
