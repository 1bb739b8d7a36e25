// A dialog in which to put the cards in an order of your own.
import extra/sortable { Sortable }
import widgets/dialog { Dialog }
import ../rules/deck { Deck }
import ../rules/famous
import ../rules/note { Note }
import ../session
import ../takes
import ./cards { Card }

pub view Arrange(on.close) {
  var order: List<Note> = session.piece.game.original.notes

  fn finish() {
    takes.start_new_piece(Deck.of(@order) else panic("a move keeps every card"))
    on.close()
  }

  <Dialog class="arrange" aria-label="Arrange the deck" on.close={on.close()}>
    <h2>"Arrange the deck"</h2>
    <p>"Drag the cards into any order."</p>
    <Sortable
      class="order main-hand"
      items={@order}
      id={face => face}
      name={face => note.name(face)}
      label="Cards"
      flow={:across}
      on.move={value.apply(edit @order, face => face)}
    >
      view row(face) { <div class="slot"><Card face={face}/></div> }
    </Sortable>
    <p>"Or borrow a composer's."</p>
    <div class="famous">
      for row in famous.Row.all {
        <button aria-pressed={@order == row.notes} on.click={@order = row.notes}>
          <strong>{row.composer}</strong>
          <small>{row.work}</small>
        </button>
      }
    </div>
    <footer>
      <button on.click={on.close()}>"Cancel"</button>
      <button class="primary" on.click={finish()}>"Start with this deck"</button>
    </footer>
  </Dialog>
}
