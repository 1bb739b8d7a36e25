// The buttons that raise and lower the main deck.
import icons { Icon }
import ../playback
import ../rules/form { Direction }
import ../session

// A phone's notices lie on the deck's name, so it shows these further down instead.
pub view DeckButtons(is_further_down: Bool = false) {
  <div class="deck-buttons" class.further-down={is_further_down}>
    if is_further_down { <small>"Deck"</small> }
    <DeckButton direction={:up} label="Raise the deck" keys="↑">
      <Icon name={icons.arrow_up}/>
    </DeckButton>
    <DeckButton direction={:down} label="Lower the deck" keys="↓">
      <Icon name={icons.arrow_down}/>
    </DeckButton>
  </div>
}

view DeckButton(direction: Direction, label: Str, keys: Str, children: view()) {
  live can_move = session.here.game.can_move_deck() and not playback.is_playing

  // A button that was really disabled would lose the focus at the next tap.
  <button
    class="icon"
    aria-label={label}
    aria-disabled={not @can_move}
    data-tip={if @can_move { "{label} ({keys})" } else { "{label} before a pass begins" }}
    on.click={if @can_move { session.move_deck(direction) }}
  >
    children()
  </button>
}
