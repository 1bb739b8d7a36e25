// The piece that's being played, and the fingers that are playing it.
import browser
import widgets/toasts
import ./address
import ./audio/speaker
import ./input_clock
import ./keyboard
import ./playback
import ./rules/deck { Deck }
import ./rules/form { Direction, Kind }
import ./rules/piece { Key, Move, Piece, Step, Wait, longest_wait }
import ./rules/pitch { Voicing }
import ./rules/revision { Cut }

// A longer silence than this is shortened, so stopping to think leaves no hole in the piece.
const longest_rest = 2000

pub type Finger = pointer(id: Int) | keyboard(code: Text)

pub var piece = Piece(random_deck())

// Counts the pieces that have been started. Within one, steps are only ever added.
pub var piece_number = 0

// At an earlier place, this is what a tap would leave of the piece, with any choices being tried.
pub var cut: Cut? = none

// What the next tap or choice carries on from.
pub live here = if @cut is some(cut) { cut.kept } else { @piece }
pub live place = @here.chords.size
pub live can_move_deck = @here.game.can_move_deck() and not playback.is_playing

// How far the piece has got, in milliseconds.
pub var playhead = 0

// The key that the mouse is over.
pub var aim: Key? = none

// The deck that the last shuffle gave. Any other was arranged, or came by a link.
var shuffled = @piece.game.original

var fingers = Map<Finger, Key>()
var last_step_at = input_clock.now()

pub fn start(take other: Piece) {
  playback.stop()
  lift_all()
  @playhead = other.time
  @piece = other
  @cut = none
  @piece_number += 1
}

pub fn go_to(place: Int) {
  playback.stop()
  lift_all()
  @cut = revision.cut_at(place, @piece)
}

fn random_deck() -> Deck { deck.shuffled(Random.below(1 << 50)) }

pub fn shuffle() {
  original = random_deck()
  start_over(original)
  @shuffled = original
}

pub fn start_over(original: Deck) {
  var fresh = Piece(original)
  if @here.voicing != fresh.voicing { fresh.apply(Step { move: :voice(@here.voicing) }) }
  swap_for(fresh, "Started a new piece.")
}

// A piece that was played or arranged gets an Undo, and stays in the tab's history after that.
action swap_for(other: Piece, notice: Text) {
  overlap if running

  lift_all()
  before = @piece
  is_worth_keeping = not before.chords.is_empty() or before.game.original != @shuffled
  if is_worth_keeping { address.step_to(other) }
  start(other)
  if is_worth_keeping and await toasts.show_with_button(notice, "Undo") {
    swap_for(before, "Went back to the earlier piece.")
  }
}

// Drops all that follows the place. One tap gets no Undo, so mending slips doesn't fill the
// history.
pub fn end_here() {
  kept = @cut?.kept else return
  dropped = @piece.chords.size - @place
  if dropped > 1 { swap_for(kept, "Dropped {dropped.with_commas()} taps.") } else { start(kept) }
  @last_step_at = input_clock.now()
}

pub fn aim_at(key: Key?) { @aim = key }

pub fn key_under(finger: Finger) -> Key? { @fingers.get(finger) }

pub fn press(finger: Finger, key: Key) {
  keyboard.note_deal()
  playback.stop()
  lift(finger)
  wait = @cut?.wait else end_wait()
  end_here()
  @fingers[finger] = key
  record(:press(key), wait)
}

pub fn lift(finger: Finger) {
  key = @fingers.swap_remove(finger) else return
  if not @fingers.values().has(key) { record(:lift(key), end_wait()) }
}

pub fn lift_all() {
  for finger in @fingers.keys() { lift(finger) }
}

pub fn choose(kind: Kind?) { make_choice(:choose(kind)) }

pub fn invite(partner: Kind?) { make_choice(:invite(partner)) }

pub fn set_voicing(voicing: Voicing) { make_choice(:voice(voicing)) }

pub fn move_deck(direction: Direction) {
  if @can_move_deck { make_choice(:move_deck(direction)) }
}

// A choice makes no sound, so it takes up none of the piece's time.
fn make_choice(move: Move) {
  if edit @cut is some(cut) { cut.kept.apply(Step { move }) } else { @piece.apply(Step { move }) }
}

fn record(move: Move, wait: Wait) {
  // The move is made first, so the chord that's sounded is the new one.
  claim before speaker.sound(sounded, made) { sounded == move and made.steps.last()?.move == move }
  claim speaker.sound.calls.size == 1

  @piece.apply(Step { wait, move })
  @playhead = @piece.time
  speaker.sound(move, @piece)
}

// Gives the wait before a step that's being played now, and begins the next from the same instant.
fn end_wait() -> Wait {
  now = input_clock.now()
  wait = wait_until(now)

  // Events can come out of order, and the time between them mustn't be counted twice.
  @last_step_at = max(@last_step_at, now)
  wait
}

// How much of the piece's time has passed since its last step. Rounding each time, and not their
// difference, keeps the errors from adding up.
fn wait_until(time: F64) -> Wait {
  (time.round() - @last_step_at.round()).to_int_clamped(0, @wait_limit)
}

live wait_limit: Wait = if @piece.chords.is_empty() {
  0
} else if @piece.held.is_empty() {
  longest_rest
} else {
  longest_wait
}

task move_playhead {
  run while @playhead < @piece.time + @wait_limit

  loop {
    _ = await Window.next_frame()
    @playhead = @piece.time + wait_until(input_clock.now())
  }
}

// A pointer can be let go anywhere, and what it pressed may have gone by then.
task lift_pointers {
  window.on_pointerup(event => lift(:pointer(event.pointer_id)))
  window.on_pointercancel(event => lift(:pointer(event.pointer_id)))
}

// A key that's let go in another window is never reported.
task lift_all_on_blur {
  loop {
    await Window.wait_for(["blur"])
    lift_all()
  }
}
