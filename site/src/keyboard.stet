// Playing and giving commands from a computer's keyboard.
import browser
import widgets/shortcuts { Command }
import ./fingers
import ./playback
import ./rules/form { Direction, Kind }
import ./rules/piece { Key }
import ./rules/revision { Stride }
import ./rules/typing
import ./session
import ./takes
import ./taps
import ./views/help

pub type Shortcut =
  | next_offer
  | previous_offer
  | move_deck(Direction)
  | next_partner
  | step(Stride)
  | listen
  | shuffle
  | help

pub const commands: List<Command<Shortcut>> = [
  Command { id: :next_offer, label: "Pick the next offered deck", keys: "right" },
  Command { id: :previous_offer, label: "Pick the previous one", keys: "left" },
  Command { id: :move_deck(:up), label: "Raise the deck", keys: "up" },
  Command { id: :move_deck(:down), label: "Lower the deck", keys: "down" },
  Command { id: :next_partner, label: "Add, change or drop the partner", keys: "shift+p" },
  Command { id: :step(:tap_back), label: "Back a tap", keys: "backspace" },
  Command { id: :step(:tap_forward), label: "Forward a tap", keys: "shift+backspace" },
  Command { id: :step(:pass_back), label: "Back a pass", keys: "[" },
  Command { id: :step(:pass_forward), label: "Forward a pass", keys: "]" },
  Command { id: :listen, label: "Listen, or stop", keys: "shift+l" },
  Command { id: :shuffle, label: "Shuffle", keys: "shift+s" },
  Command { id: :help, label: "Show this help", keys: "?" },
]

// The arrows and brackets, as they're typed while Shift is held for an octave.
const under_shift: List<Command<Shortcut>> = commands.filter_map(command => {
  keys = match command.keys {
    "right" | "left" | "up" | "down" => "shift+{command.keys}"
    "[" => "\{"
    "]" => "}"
    else => return none
  }

  Command { ..command, keys }
})

// What has happened during this press of Shift.
type Shift = up | down | dealt(had_second_hand: Bool)

var listener = shortcuts.Listener()
var shift = Shift.up

live has_second_hand = playback.shown.game.round.second is not none
live bindings = typing.bindings(@has_second_hand)

// It stays an octave until it's let go, even if the second hand leaves.
live is_shift_an_octave = @has_second_hand or @shift == :dealt(true)

live commands_in_force = if not @is_shift_an_octave {
  commands
} else if @shift is :dealt(_) {
  commands.filter(it => it.id is not (:next_partner | :listen | :shuffle | :help)) + under_shift
} else {
  commands + under_shift
}

// Shift can go down in a dialog, whose keys don't reach the page, or come up in another window.
task follow_shift {
  window.on_keydown(event => set_shift(event.shift_key), capture: true)
  window.on_keyup(event => set_shift(event.shift_key), capture: true)
  window.on_blur(_ => set_shift(false))
}

fn set_shift(is_down: Bool) {
  if not is_down { @shift = :up } else if @shift == :up { @shift = :down }
}

// Called as a card is about to be dealt, by a key or a pointer.
pub fn note_deal() {
  if @shift != :up { @shift = :dealt(@is_shift_an_octave) }
}

// Where both halves of the keyboard play a key, this gives the right half's label.
pub fn label_of(key: Key) -> Text? {
  @bindings.filter(binding => binding.key == key).map(binding => binding.label).last()
}

pub fn key_down(event: KeyEvent) {
  if @listener.press(event, @commands_in_force) is some(shortcut) {
    if not event.repeat { run(shortcut) }
    return
  }

  if event.ctrl or event.meta or event.alt or (event.shift and not @is_shift_an_octave) { return }
  key = typing.key_for(event.code, event.shift, @bindings) else return
  event.prevent_default()
  if not event.repeat { taps.begin(:keyboard(event.code), key) }
}

pub fn key_up(event: KeyEvent) { fingers.lift(:keyboard(event.code)) }

fn run(shortcut: Shortcut) {
  match shortcut {
    // The decks on show during a playback aren't the ones that a choice would change.
    :next_offer | :previous_offer | :move_deck(_) | :next_partner if playback.is_playing => {}
    :next_offer => step_through_offers(1)
    :previous_offer => step_through_offers(-1)
    :move_deck(direction) => session.move_deck(direction)
    :next_partner => step_through_partners()
    :step(stride) => playback.step(stride)
    :listen => playback.listen_or_stop()
    :shuffle => takes.shuffle()
    :help => {
      fingers.lift_all()
      help.open()
    }
  }
}

fn step_through_offers(direction: Int) {
  game = session.here.game
  kinds = game.offers().map(offer => offer.form.kind)
  if kinds.is_empty() { return }
  marked = kinds.find_where(kind => game.marked() == kind)
  from = marked else if direction > 0 { -1 } else { kinds.size }
  session.choose(kinds[(from + direction).floor_mod(kinds.size)])
}

// After the last partner comes playing alone.
fn step_through_partners() {
  game = session.here.game
  relations: List<Kind> = game.partners().map(it => it.relation)
  from = relations.find_where(relation => game.partner == relation) else -1
  session.invite(relations.get(from + 1))
}
