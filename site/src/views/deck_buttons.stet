// The buttons that raise and lower the main deck.
import icons { Drawing }
import ../playback
import ../rules/form { Direction }
import ../session
import ./command_button { CommandButton }

// A phone's notices lie on the deck's name, so it shows these further down instead.
pub view DeckButtons(is_further_down: Bool = false) {
  <div class="deck-buttons" class.further-down={is_further_down}>
    if is_further_down { <small>"Deck"</small> }
    <DeckButton direction={:up} icon={icons.arrow_up}/>
    <DeckButton direction={:down} icon={icons.arrow_down}/>
  </div>
}

view DeckButton(direction: Direction, icon: Drawing) {
  <CommandButton
    class="move"
    shortcut={:move_deck(direction)}
    icon={icon}
    is_greyed={playback.is_playing or not session.here.game.can_move_deck()}
    works_when="before a pass begins"
    on.press={session.move_deck(direction)}
  />
}
