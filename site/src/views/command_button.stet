// A button for one of the keyboard's commands, which takes its label and its keys from there.
import icons { Drawing, Icon }
import ../keymap { Shortcut }

// While it's greyed, its tip gives `works_when` in place of the keys, if there is one.
pub view CommandButton(
  shortcut: Shortcut,
  icon: Drawing,
  is_greyed: Bool,
  works_when: Str? = none,
  on.press,
  ...button,
) {
  live command = keymap.command_for(shortcut)
  live hint = if is_greyed and works_when is some(words) {
    words
  } else {
    "({@command.printed_keys()})"
  }

  // A button that was really disabled would lose the focus as it's greyed.
  <button
    class="icon on-felt"
    aria-label={@command.label}
    aria-disabled={is_greyed}
    data-tip="{@command.label} {@hint}"
    on.click={if not is_greyed { on.press() }}
    ...
  >
    <Icon name={icon}/>
  </button>
}
