// Putting one piece in another's place: a new piece, a new take of this one, or an Undo.
import widgets/toasts
import ./address
import ./fingers
import ./playback
import ./recorder
import ./rules/deck { Deck }
import ./rules/piece { Piece, Step }
import ./session

// The deck that the last shuffle gave. Any other was arranged, or came by a link.
var shuffled = session.piece.game.original

pub fn shuffle() {
  original = session.random_deck()
  start_new_piece(original)
  @shuffled = original
}

// Of the old piece, only Spread chords carries over.
pub fn start_new_piece(original: Deck) {
  voicing = session.here.voicing
  var fresh = Piece(original)
  if voicing != fresh.voicing { fresh.apply(Step { move: :voice(voicing) }) }
  load_with_undo(fresh, "Started a new piece.")
}

// Starts a new take, by dropping all that follows the place. One tap gets no Undo, so mending slips
// doesn't fill the history.
pub fn end_here() {
  kept = session.cut?.kept else return
  dropped = session.piece.chords.size - session.place
  if dropped > 1 {
    load_with_undo(kept, "Dropped {dropped.with_commas()} taps.")
  } else {
    load(kept)
  }

  recorder.begin_wait()
}

// Loads a piece, and leaves a way back to the old one if that was played or arranged. The way is an
// Undo on the notice, and the tab's history after that.
action load_with_undo(other: Piece, notice: Text) {
  overlap if running

  // A chord that's still held has no length yet.
  fingers.lift_all()
  before = session.piece
  is_worth_keeping = not before.chords.is_empty() or before.game.original != @shuffled
  if is_worth_keeping { address.step_to(other) }
  load(other)
  if is_worth_keeping and await toasts.show_with_button(notice, "Undo") {
    load_with_undo(before, "Went back to the earlier piece.")
  }
}

// Shows a piece at its end, and keeps nothing of the old one.
pub fn load(take other: Piece) {
  playback.stop()
  fingers.lift_all()
  session.set_piece(other)
  recorder.reset_playhead()
}
