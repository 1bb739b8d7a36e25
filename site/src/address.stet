// Keeps the piece in the page's address, so that it survives a reload and can be sent to a friend.
import browser
import router
import widgets/toasts
import ./fingers
import ./playback
import ./rules/link
import ./rules/piece { Piece }
import ./session
import ./takes

// What the page last wrote to the address or read from it, which there's no need to read again.
var known = ""

// The number of the last piece that came by a link and had music in it.
var linked: Int? = none

task read_address {
  restart on router.fragment()

  text = router.fragment()
  if text.is_empty() or text == @known { return }
  if link.read(text) is some(piece) {
    @known = text
    takes.load(piece)
    if not session.piece.chords.is_empty() { @linked = session.piece_number }
  } else {
    toasts.show("That link is damaged, so it couldn't be opened.", kind: :warning)
  }
}

// A browser allows no sound until someone has clicked, so a piece can't play by itself.
task offer_to_play {
  run while @linked == session.piece_number
  restart on @linked

  if await toasts.show_with_button("This link holds a piece of music.", "Play it") {
    playback.listen()
  }
}

task write_address {
  restart on session.piece_number, session.piece.steps.size, router.fragment()

  write_until_saved()
}

// Browsers limit how often an address may change, so a step that comes soon after a write waits.
action write_until_saved() {
  skip if running

  while write() { await sleep(400ms) }
}

// Returns false if the address already held the piece.
fn write() -> ignorable Bool {
  @known = link.write(session.piece)
  if router.fragment() == @known { return false }
  router.replace("#{@known}")
  true
}

// Gives the next piece a place of its own in the tab's history, so that Back returns to this one.
pub fn step_to(next: Piece) {
  write()
  @known = link.write(next)
  router.step("#{@known}")
}

pub action copy_link() {
  skip if running

  // A chord that's still held has no length yet.
  fingers.lift_all()
  write()
  if await Clipboard.write(window.location.href) {
    toasts.show("Copied a link to this deck and all that you've played.", kind: :success)
  } else {
    toasts.show("This browser wouldn't copy it. The page's address is the link.", kind: :warning)
  }
}
