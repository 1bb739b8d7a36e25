// Plays a piece back by making its steps again, so the cards and the keys move as they did.
// Going to another place is here too, since that stops a playback and counts from its last tap.
import ./audio/speaker { Speaker }
import ./fingers
import ./recorder
import ./rules/piece { Piece }
import ./rules/revision { Stride }
import ./rules/study
import ./session

// The last chord is left on show for this long.
const ending = 1500ms

var replay = Piece(session.piece.game.original)
var began_at = Clock.monotonic()
var position = 0

pub var length = 0
pub live is_playing = play.running

// What the page shows, which is the playback while there is one.
pub live shown = if @is_playing { @replay } else { session.here }
pub live playhead = if @is_playing { @position } else { session.cut?.time() else recorder.playhead }
pub live shows_earlier_place = not @is_playing and session.cut is not none

// While the piece is playing, this is the last tap heard. The study's taps aren't the piece's.
pub live place = if session.piece.chords.is_empty() { 0 } else { @shown.chords.size }

// `from` is an earlier place, or none for the top.
fn start(piece: Piece, from: Int? = none) {
  stop()
  fingers.lift_all()
  play(piece, from)
}

pub fn stop() {
  if not @is_playing { return }
  for key in @replay.held.keys() { Speaker.damp(key) }
  play.stop()
}

action play(piece: Piece, from: Int?) {
  restart if running

  (@replay, @position) = match from {
    some(taps) => (revision.up_to(taps, piece), piece.chords[taps].start)
    none => (Piece(piece.game.original), 0)
  }

  (@began_at, @length) = (Clock.monotonic() - Duration.from_ms(@position), piece.time)
  for step in piece.steps[@replay.steps.size..] {
    // Each wait is measured from the start, so that lateness doesn't add up.
    early = @replay.time + step.wait - elapsed()
    if early > 0 { await sleep(Duration.from_ms(early)) }
    @replay.apply(step)
    speaker.sound(step.move, @replay)
  }

  await sleep(ending)
}

fn elapsed() -> Int { (Clock.monotonic() - @began_at).ms() }

task move_playhead {
  run while @is_playing

  loop {
    _ = await Window.next_frame()
    @position = elapsed()
  }
}

pub fn listen_or_stop() {
  if @is_playing { stop() } else { listen() }
}

pub fn listen() {
  if session.piece.chords.is_empty() { return }

  // This ends any chord that's still held before the piece is copied, and forgets what was tried.
  go_to(session.place)
  start(session.piece, from: session.cut?.kept.chords.size)
}

pub fn go_to(place: Int) {
  stop()
  fingers.lift_all()
  session.set_place(place)
}

pub fn step(stride: Stride) {
  go_to(revision.place_after(stride, @place, session.piece.chords))
}

pub fn show_study() { start(study.on(session.piece.game.original)) }
