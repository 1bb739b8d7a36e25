// How to play, and what the rules are.
import widgets/dialog { Dialog }
import widgets/shortcuts
import ../keymap

var is_open = false

pub fn open() { @is_open = true }

pub view Help() {
  if @is_open {
    <Dialog class="help" aria-label="How to play" on.close={@is_open = false}>
      <header>
        <h2>"How to play"</h2>
        <button on.click={@is_open = false}>"Close"</button>
      </header>
      <div class="topics">
        <Topic title="Deal">
          "Twelve-tone music plays every note in a fixed order before any returns. Each tap deals "
          "from the top of the deck: higher for a higher octave, further right for a bigger chord. "
          "Hold a key to let it ring, or slide across the keys for a run."
        </Topic>
        <Topic title="Change decks">
          "From the ninth card, you're offered your deck shifted, flipped, reversed, or flipped and "
          "reversed. Each begins with one to three of the notes just heard, marked in gold. Pick one "
          "and play on: its notes follow yours until the pass ends. With no pick, the same deck "
          "comes round again."
        </Topic>
        <Topic title="Raise or lower the deck">
          "Before a pass's first card, the ↑ and ↓ buttons or keys move every card by a semitone, "
          "and take back any pick. Once the pass has begun they're greyed, or a note would repeat."
        </Topic>
        <Topic title="Add a second hand">
          "A partner deck begins with the six notes that are missing from the main deck's first six. "
          "The hands finish each half together: if one gets there first, its keys play the other's "
          "cards until both are level."
        </Topic>
        <Topic title="Go back">
          "The ‹ and › buttons step through your piece a tap or a pass at a time, and pressing a pass "
          "on the strip goes to its start. Later notes turn faint. You can try another deck, partner "
          "or Spread chords there, which is forgotten when you move or listen. Listen begins with "
          "the next tap, and a step stops it: hear a slip, step back, and you're just before it."
        </Topic>
        <Topic title="Play it again">
          "A tap at an earlier place replaces all that came after, and falls exactly when the old "
          "tap did, however long you think. End here drops the same without playing. Either ends a "
          "chord that was still held. If more than one tap is dropped, Undo or the browser's Back "
          "returns to the old take."
        </Topic>
        <Topic title="Keep it">
          "All that you play is recorded, with long silences cut to two seconds. The page's address "
          "holds the whole piece, so bookmark it or send it to a friend. After a shuffle, Back "
          "returns to the piece before."
        </Topic>
        <Topic title="Use the keyboard">
          "Its right half is the main hand, with H for one card in the middle octave. Its left half "
          "plays an octave lower, and is the second hand when there is one. Each hand then "
          "needs Shift for one octave, marked ⇧, and the other keys play on. Once you've dealt "
          "with Shift down, S, L, P and ? deal too, until you let it go."
        </Topic>
        <shortcuts.Sheet commands={keymap.sheet}/>
      </div>
    </Dialog>
  }
}

view Topic(title: Str, children: view()) {
  <div>
    <h3>{title}</h3>
    <p>children()</p>
  </div>
}
