// The buttons that raise and lower the main deck.
import icons { Icon }
import ../rules/form { Direction }
import ../session

pub view DeckButtons() {
  <div class="deck-buttons">
    <DeckButton direction={:up} label="Raise the deck" keys="↑">
      <Icon name={icons.arrow_up}/>
    </DeckButton>
    <DeckButton direction={:down} label="Lower the deck" keys="↓">
      <Icon name={icons.arrow_down}/>
    </DeckButton>
  </div>
}

view DeckButton(direction: Direction, label: Str, keys: Str, children: view()) {
  // A button that was really disabled would lose the focus at the next tap.
  <button
    class="icon"
    aria-label={label}
    aria-disabled={not session.can_move_deck}
    data-tip="{label} a semitone, before a pass's first card ({keys})"
    on.click={session.move_deck(direction)}
  >
    children()
  </button>
}
