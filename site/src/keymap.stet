// What each key of the computer's keyboard means, with Shift and without it. rules/typing.stet lays
// out the keys that play.
import browser
import widgets/shortcuts { Keys }
import ./playback
import ./rules/form { Direction }
import ./rules/piece { Key }
import ./rules/revision { Stride }
import ./rules/typing

pub type Shortcut =
  | next_offer
  | previous_offer
  | move_deck(Direction)
  | next_partner
  | step(Stride)
  | listen
  | shuffle
  | help

// What becomes of a command while Shift is held for an octave.
type UnderShift =
  // Shift changes what its key types, so it answers to that as well.
  | also(Keys)
  // It's Shift and a key that plays, so it can give way to that key's cards.
  | on_playing_key
  | unchanged

pub type Command { id: Shortcut, pub readonly label: Text, keys: Keys, under_shift: UnderShift }

fn Command.new(id: Shortcut, label: Str, take keys: Keys, take under_shift: UnderShift) -> Command {
  Command { id, label, keys, under_shift }
}

const commands: List<Command> = [
  Command(:next_offer, "Pick the next offered deck", "right", :also("shift+right")),
  Command(:previous_offer, "Pick the previous one", "left", :also("shift+left")),
  Command(:move_deck(:up), "Raise the deck", "up", :also("shift+up")),
  Command(:move_deck(:down), "Lower the deck", "down", :also("shift+down")),
  Command(:next_partner, "Add, change or drop the partner", "shift+p", :on_playing_key),
  Command(:step(:tap_back), "Back a tap", "backspace", :unchanged),
  Command(:step(:tap_forward), "Forward a tap", "shift+backspace", :unchanged),
  Command(:step(:pass_back), "Back a pass", "[", :also("\{")),
  Command(:step(:pass_forward), "Forward a pass", "]", :also("}")),
  Command(:listen, "Listen, or stop", "shift+l", :on_playing_key),
  Command(:shuffle, "Shuffle", "shift+s", :on_playing_key),
  Command(:help, "Show this help", "?", :on_playing_key),
]

// What has happened during this press of Shift.
type Shift = up | down | dealt_with_one_hand | dealt_as_octave

// What Shift is for. With one hand it gives commands, and plays nothing. With two it's an octave as
// well, and once a card has been dealt during the press it's only that.
type Role = commands | commands_and_octave | octave

table role_of(shift: Shift, has_second_hand: Bool) -> Role {
  // This lasts until Shift is let go, even if the second hand leaves.
  :dealt_as_octave     | _     => :octave
  _                    | false => :commands
  :dealt_with_one_hand | true  => :octave
  :up or :down         | true  => :commands_and_octave
}

var shift = Shift.up
var listener = shortcuts.Listener()

live has_second_hand = playback.shown.game.round.second is not none
live role = role_of(@shift, @has_second_hand)
live bindings = typing.bindings(@has_second_hand)

live in_force =
  commands.flat_map(command => command.keys_in(@role).map(keys => command.bound_to(keys)))

// The keys that give this command while Shift has this role.
fn Command.keys_in(self, role: Role) -> List<Keys> {
  match @under_shift {
    :also(shifted) if role != :commands => [@keys, shifted]
    :on_playing_key if role == :octave => []
    else => [@keys]
  }
}

fn Command.bound_to(self, take keys: Keys) -> shortcuts.Command<Shortcut> {
  shortcuts.Command { id: @id, label: @label, keys }
}

pub type Meaning = command(Shortcut) | deal(Key)

// A command comes first. The browser is kept from acting on any key that has a meaning here.
pub fn interpret(event: KeyEvent) -> Meaning? {
  if @listener.press(event, @in_force) is some(shortcut) { return Meaning.command(shortcut) }
  if event.ctrl or event.meta or event.alt or (event.shift and @role == :commands) { return none }

  // Shift changes only the keys that are marked ⇧.
  found = @bindings.filter(binding => binding.code == event.code)
  marked = found.first_where(binding => binding.needs_shift and event.shift)
  binding = marked else try found.first_where(binding => not binding.needs_shift)
  event.prevent_default()
  Meaning.deal(binding.key)
}

// Called as a card is about to be dealt, by a key or a pointer.
pub fn note_deal() {
  if @shift == :up { return }
  @shift = if @role == :commands { :dealt_with_one_hand } else { :dealt_as_octave }
}

// Shift can go down in a dialog, whose keys don't reach the page, or come up in another window.
task follow_shift {
  window.on_keydown(event => set_shift(event.shift_key), capture: true)
  window.on_keyup(event => set_shift(event.shift_key), capture: true)
  window.on_blur(_ => set_shift(false))
}

fn set_shift(is_down: Bool) {
  if not is_down { @shift = :up } else if @shift == :up { @shift = :down }
}

// The commands as How to play lists them.
pub const sheet: List<shortcuts.Command<Shortcut>> = commands.map(it => it.bound_to(it.keys))

// Where both halves of the keyboard play a key, this gives the right half's label.
pub fn label_of(key: Key) -> Text? {
  @bindings.filter(binding => binding.key == key).map(binding => binding.label).last()
}

pub fn command_for(id: Shortcut) -> Command {
  commands.first_where(command => command.id == id) else panic("every shortcut is listed")
}

// As a keyboard prints them, such as "Shift+Backspace" or "↑".
pub fn Command.printed_keys(self) -> Text { @keys.split('+').list().map(printed).join("+") }

fn printed(name: Str) -> Text {
  match name {
    "up" => "↑"
    "down" => "↓"
    else => name[..1].upper_ascii() + name[1..]
  }
}
