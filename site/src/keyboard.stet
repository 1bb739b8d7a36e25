// Carries out what's typed on the computer's keyboard. keymap.stet says what each key means.
import ./fingers
import ./keymap { Shortcut }
import ./playback
import ./rules/form { Kind }
import ./session
import ./takes
import ./taps
import ./views/help

// A key acts once, however long it's held. Its repeats are still kept from the browser.
pub fn key_down(event: KeyEvent) {
  meaning = keymap.interpret(event) else return
  if event.repeat { return }
  match meaning {
    :command(shortcut) => run(shortcut)
    :deal(key) => taps.begin(:keyboard(event.code), key)
  }
}

pub fn key_up(event: KeyEvent) { fingers.lift(:keyboard(event.code)) }

fn run(shortcut: Shortcut) {
  match shortcut {
    // The decks on show during a playback aren't the ones that a choice would change.
    :next_offer | :previous_offer | :move_deck(_) | :next_partner if playback.is_playing => {}
    :next_offer => step_through_offers(1)
    :previous_offer => step_through_offers(-1)
    :move_deck(direction) => session.move_deck(direction)
    :next_partner => step_through_partners()
    :step(stride) => playback.step(stride)
    :listen => playback.listen_or_stop()
    :shuffle => takes.shuffle()
    :help => {
      fingers.lift_all()
      help.open()
    }
  }
}

fn step_through_offers(direction: Int) {
  game = session.here.game
  kinds = game.offers().map(offer => offer.form.kind)
  if kinds.is_empty() { return }
  marked = kinds.find_where(kind => game.marked() == kind)
  from = marked else if direction > 0 { -1 } else { kinds.size }
  session.choose(kinds[(from + direction).floor_mod(kinds.size)])
}

// After the last partner comes playing alone.
fn step_through_partners() {
  game = session.here.game
  relations: List<Kind> = game.partners().map(it => it.relation)
  from = relations.find_where(relation => game.partner == relation) else -1
  session.invite(relations.get(from + 1))
}
