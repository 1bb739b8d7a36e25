// The piece that's being played, the place in it, and the choices that are made there.
import widgets/toasts
import ./address
import ./fingers { Finger }
import ./keyboard
import ./playback
import ./recorder
import ./rules/deck { Deck }
import ./rules/form { Direction, Kind }
import ./rules/piece { Key, Move, Piece, Step }
import ./rules/pitch { Voicing }
import ./rules/revision { Cut }

pub var piece = Piece(random_deck())

// Counts the pieces that have been started. Within one, steps are only ever added.
pub var piece_number = 0

// At an earlier place, this is what a tap would leave of the piece, with any choices being tried.
pub var cut: Cut? = none

// What the next tap or choice carries on from.
pub live here = if @cut is some(cut) { cut.kept } else { @piece }
pub live place = @here.chords.size
pub live can_move_deck = @here.game.can_move_deck() and not playback.is_playing

// The deck that the last shuffle gave. Any other was arranged, or came by a link.
var shuffled = @piece.game.original

pub fn start(take other: Piece) {
  playback.stop()
  fingers.lift_all()
  @piece = other
  @cut = none
  @piece_number += 1
  recorder.reset_playhead()
}

pub fn go_to(place: Int) {
  playback.stop()
  fingers.lift_all()
  @cut = revision.cut_at(place, @piece)
}

fn random_deck() -> Deck { deck.shuffled(Random.below(1 << 50)) }

pub fn shuffle() {
  original = random_deck()
  start_over(original)
  @shuffled = original
}

pub fn start_over(original: Deck) {
  var fresh = Piece(original)
  if @here.voicing != fresh.voicing { fresh.apply(Step { move: :voice(@here.voicing) }) }
  swap_for(fresh, "Started a new piece.")
}

// A piece that was played or arranged gets an Undo, and stays in the tab's history after that.
action swap_for(other: Piece, notice: Text) {
  overlap if running

  fingers.lift_all()
  before = @piece
  is_worth_keeping = not before.chords.is_empty() or before.game.original != @shuffled
  if is_worth_keeping { address.step_to(other) }
  start(other)
  if is_worth_keeping and await toasts.show_with_button(notice, "Undo") {
    swap_for(before, "Went back to the earlier piece.")
  }
}

// Drops all that follows the place. One tap gets no Undo, so mending slips doesn't fill the
// history.
pub fn end_here() {
  kept = @cut?.kept else return
  dropped = @piece.chords.size - @place
  if dropped > 1 { swap_for(kept, "Dropped {dropped.with_commas()} taps.") } else { start(kept) }
  recorder.begin_wait()
}

pub fn press(finger: Finger, key: Key) {
  keyboard.note_deal()
  playback.stop()
  fingers.lift(finger)
  wait = @cut?.wait else recorder.end_wait()
  end_here()
  fingers.hold(finger, key, wait)
}

pub fn add_step(step: Step) { @piece.apply(step) }

pub fn choose(kind: Kind?) { make_choice(:choose(kind)) }

pub fn invite(partner: Kind?) { make_choice(:invite(partner)) }

pub fn set_voicing(voicing: Voicing) { make_choice(:voice(voicing)) }

pub fn move_deck(direction: Direction) {
  if @can_move_deck { make_choice(:move_deck(direction)) }
}

// A choice makes no sound, so it takes up none of the piece's time.
fn make_choice(move: Move) {
  if edit @cut is some(cut) { cut.kept.apply(Step { move }) } else { @piece.apply(Step { move }) }
}
