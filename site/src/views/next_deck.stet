// The decks on offer for the next pass.
import ../rules/form { Form, Kind }
import ../rules/game { Game }
import ../rules/note { Note }
import ../rules/offers { Offer, longest_link }
import ../session
import ./dial { Figure }

pub view NextDeck(game: Game) {
  live offers = game.offers()

  <section class="panel next-deck" class.open={not @offers.is_empty()} aria-label="Next deck">
    <header>
      <h2>"Next deck"</h2>
      <small role="status">
        if @offers.is_empty() {
          "Offered from the ninth card of each pass."
        } else {
          "You just heard {note.names(just_heard(game))}."
          <span class="advice">" Pick a deck that begins there."</span>
        }
      </small>
      if game.pick is not none { <span class="chosen">"Chosen: {game.next().title()}"</span> }
      if game.pick is not none or game.has_moved_deck {
        <button class="link" on.click={session.choose(none)}>"Keep the same deck"</button>
      }
    </header>
    <div class="offers">
      for offer in @offers key offer.form.kind {
        <OfferTile offer={offer} is_chosen={game.marked() == offer.form.kind}/>
      }
      if @offers.is_empty() {
        for kind in Kind.all {
          <div class="tile waiting">
            <Figure notes={game.original.transformed(Form { kind }).notes}/>
            <strong>{kind.title}</strong>
            <small>{explanation(kind)}</small>
          </div>
        }
      }
    </div>
  </section>
}

fn just_heard(game: Game) -> List<Note> {
  heard = game.latest().heard
  heard[heard.size - longest_link..]
}

table explanation(kind: Kind) -> Str {
  :shifted  => "The same tune, from another note."
  :flipped  => "Each step up becomes a step down."
  :reversed => "The tune from its end to its start."
  :both     => "Upside down, and backward too."
}

view OfferTile(offer: Offer, is_chosen: Bool) {
  <button
    class="plain tile"
    aria-pressed={is_chosen}
    aria-label="{offer.form.title()}: {note.names(offer.deck.notes)}"
    on.click={session.choose(offer.form.kind)}
  >
    <Figure notes={offer.deck.notes}/>
    <strong>{offer.form.title()}</strong>
    <span class="notes">
      for position, each in offer.deck.notes key position {
        <span class.linked={position < offer.link}>{note.name(each)}</span>
      }
    </span>
  </button>
}
