// Adds each press and lift to the piece at the time when it was played, and sounds it.
import ./audio/speaker
import ./input_clock
import ./rules/piece { Move, Step, Wait, longest_wait }
import ./session

// A longer silence than this is shortened, so stopping to think leaves no hole in the piece.
const longest_rest = 2000

// How far the piece has got, in milliseconds.
pub var playhead = 0

var last_step_at = input_clock.now()

live wait_limit: Wait = if session.piece.chords.is_empty() {
  0
} else if session.piece.held.is_empty() {
  longest_rest
} else {
  longest_wait
}

pub fn record(move: Move, wait: Wait) {
  // The move is made first, so the chord that's sounded is the new one.
  claim before speaker.sound(sounded, made) { sounded == move and made.steps.last()?.move == move }
  claim speaker.sound.calls.size == 1

  session.add_step(Step { wait, move })
  reset_playhead()
  speaker.sound(move, session.piece)
}

// Puts the playhead at the piece's last step.
pub fn reset_playhead() { @playhead = session.piece.time }

// Counts the wait before the next step from now.
pub fn begin_wait() { @last_step_at = input_clock.now() }

// Gives the wait before a step that's being played now, and begins the next from the same instant.
pub fn end_wait() -> Wait {
  now = input_clock.now()
  wait = wait_until(now)

  // Events can come out of order, and the time between them mustn't be counted twice.
  @last_step_at = max(@last_step_at, now)
  wait
}

// How much of the piece's time has passed since its last step. Rounding each time, and not their
// difference, keeps the errors from adding up.
fn wait_until(time: F64) -> Wait {
  (time.round() - @last_step_at.round()).to_int_clamped(0, @wait_limit)
}

task move_playhead {
  run while @playhead < session.piece.time + @wait_limit

  loop {
    _ = await Window.next_frame()
    @playhead = session.piece.time + wait_until(input_clock.now())
  }
}
