import ./note
import ./examples { schoenberg }

fn summary(partner: Partner) -> Text {
  "{partner.form.title()}: {note.names(partner.deck.notes[..6])}"
}

test "Schoenberg's row has the flipped partner that he used, a fourth higher" {
  expect of(Form {}, schoenberg()).map(summary)
    == ["Flipped, up 5: E♭ A♭ C♯ D E G", "Reversed: E D A♭ G E♭ C♯"]
}

test "a relation is offered just when one of its twelve decks shares no note" (
  seed: Int,
  main: Form,
  relation: Kind,
) {
  original = deck.shuffled(seed)
  main_deck = original.transformed(main)
  has_partner = any shift in 0..12 {
    candidate = main_deck.transformed(Form { kind: relation, shift })
    Set.of(candidate.notes[..6] + main_deck.notes[..6]).size == 12
  }

  expect of(main, original).any(partner => partner.relation == relation) == has_partner
}

test "a partner can follow the main hand to any other deck" (seed: Int, main: Form) {
  original = deck.shuffled(seed)
  expect of(main, original).map(partner => partner.relation)
    == of(Form {}, original).map(partner => partner.relation)
}
