// The decks, laid out as cards that turn over when they're dealt.
import ../presses
import ../rules/note { Note }
import ../rules/pass { Pass }
import ../rules/piece { Key, Piece }
import ../rules/round { Hand }
import ../taps
import ./deck_buttons { DeckButtons }
import ./surface

pub view Decks(piece: Piece) {
  <section class="decks" aria-label="Decks">
    <DeckButtons/>
    <Row hand={:main} pass={piece.game.round.main} piece={piece}>
      <strong>"Pass {piece.game.finished.size + 1}"</strong>
      <span>{piece.game.round.main.form.title()}</span>
    </Row>
    if piece.game.round.second is some(second) {
      <Row hand={:second} pass={second} piece={piece}>
        <strong>"Partner"</strong>
        <span>{second.form.title()}</span>
      </Row>
    }
  </section>
}

view Row(hand: Hand, pass: Pass, piece: Piece, children: view()) {
  live aimed = surface.aim.map(key => piece.game.round.peek(key.hand, key.count))

  fn is_aimed_at(position: Int) -> Bool {
    handful = @aimed else return false
    handful.hand == hand and 0 <= position - handful.position < handful.notes.size
  }

  // People reach for the cards themselves, so those deal too, one at a time.
  fn deal_one(event: PointerEvent) {
    if presses.may_deal(event) {
      taps.begin(:pointer(event.id), Key { hand, count: 1, octave: 4 })
    }
  }

  <div class="deck {hand.name}-hand">
    <h2>
      children()
      <small>"{pass.dealt()} of 12 dealt"</small>
    </h2>
    // An element that hears both of these keeps a pointer until it's let go. So a drag from a card
    // doesn't aim at the keys or the paper that it crosses.
    <ol on.pointerdown={deal_one(event)} on.pointermove={}>
      for position, face in pass.deck.notes key (position, face) {
        <li
          class.dealt={position < pass.dealt()}
          class.next={position == pass.dealt()}
          class.aimed={is_aimed_at(position)}
          style.--position={position}
        >
          <Card face={face}/>
        </li>
      }
    </ol>
  </div>
}

// A card is ivory or ebony, as its key is.
pub view Card(face: Note) {
  <div class="note-card" class.ebony={note.is_black_key(face)}>
    <b>{note.name(face)}</b>
    <Keyboard marked={face}/>
  </div>
}

// How many white keys are to the left of each note's middle.
const key_centers: List<F64> = [0.5, 1.0, 1.5, 2.0, 2.5, 3.5, 4.0, 4.5, 5.0, 5.5, 6.0, 6.5]

view Keyboard(marked: Note) {
  <svg viewBox="0 0 7 3.4" aria-hidden="true">
    for each in note.all if not note.is_black_key(each) {
      <rect class.marked={each == marked} x={key_centers[each] - 0.5} width="1" height="3.4"/>
    }
    for each in note.all if note.is_black_key(each) {
      <rect
        class="black"
        class.marked={each == marked}
        x={key_centers[each] - 0.35}
        width="0.7"
        height="2.1"
      />
    }
  </svg>
}
