// The partner decks that a second hand could play.
import ../rules/game { Game }
import ../rules/note
import ../rules/partners { half }
import ../session

pub view SecondHand(game: Game) {
  <section class="panel second-hand" aria-label="Partner decks">
    <header>
      <h2>"Second hand"</h2>
      <small role="status">{guidance(game)}</small>
      if game.partner is not none {
        <button class="link" on.click={session.invite(none)}>"Play alone"</button>
      }
    </header>
    <div class="partners">
      for partner in game.partners() key partner.relation {
        opening = partner.deck.notes[..half]
        <button
          class="plain tile"
          class.long={partner.relation == :both}
          aria-pressed={game.partner == partner.relation}
          aria-label="{partner.relation.title} partner: {note.names(opening)}"
          on.click={session.invite(partner.relation)}
        >
          <strong>"Main deck, {partner.relation.title.lower_ascii()}"</strong>
          <span class="notes">
            for each in opening { <span>{note.name(each)}</span> }
          </span>
        </button>
      }
    </div>
    <small class="footnote" role="status">
      if will_change(game) {
        <strong>"Its notes will change to fit the next deck."</strong>
      } else {
        "A row of cards is named from the original."
      }
    </small>
  </section>
}

// A tile shows the partner of the deck in play, and one that's waiting will join the next deck.
fn will_change(game: Game) -> Bool {
  game.pick is not none and game.partner is not none and game.partner != game.seated()
}

fn guidance(game: Game) -> Str {
  match (game.seated(), game.partner) {
    (none, none) => "Add a deck to fill in the missing six."
    (none, some(_)) => "Joins at the next pass."
    (some(_), none) => "Leaves after this pass."
    (some(seated), some(wanted)) if seated != wanted => "Changes at the next pass."
    else => "Fills in each half."
  }
}
