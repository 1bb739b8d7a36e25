// Keeps the piece in the page's address, so that it survives a reload and can be sent to a friend.
import browser
import router
import widgets/toasts
import ./rules/link
import ./session

// What this page last put in the address, which there's no need to read back.
var written = ""

task read_address {
  restart on router.fragment()

  text = router.fragment()
  if text.is_empty() or text == @written { return }
  if link.read(text) is some(piece) {
    session.start(piece)
  } else {
    toasts.show("That link is damaged, so it couldn't be opened.", kind: :warning)
  }
}

// Browsers limit how often an address may change, so this waits for a pause.
task write_address {
  restart on session.piece.game.original, session.piece.steps.size, router.fragment()

  await sleep(400ms)
  write()
}

fn write() {
  @written = link.write(session.piece)
  if router.fragment() != @written { router.replace("#{@written}") }
}

pub action copy_link() {
  skip if running

  write()
  if await Clipboard.write(window.location.href) {
    toasts.show("Copied a link to this deck and all that you've played.", kind: :success)
  } else {
    toasts.show("This browser wouldn't copy it. The page's address is the link.", kind: :warning)
  }
}
