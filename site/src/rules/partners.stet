// The decks that a second hand may play beside the main one. Musicians call two such decks
// combinatorial.
import ./deck { Deck }
import ./form { Form, Kind, Shift }

pub const half = 6

// `relation` is how the deck stands to the main one, and `form` is how it stands to the original.
pub data Partner { relation: Kind, form: Form, deck: Deck }

// Whether the two decks' first halves have no note in common, and likewise their second halves.
// Each half of the partner then has just the notes that the main deck's half is missing.
pub fn fills_in(partner: Deck, main: Deck) -> Bool {
  every i in 0..half {
    every j in 0..half {
      partner.notes[i] != main.notes[j] and partner.notes[half + i] != main.notes[half + j]
    }
  }
}

pub spec fn shares_none(partner: Deck, main: Deck) -> Bool {
  every i in 0..6 {
    every j in 0..6 { partner.notes[i] != main.notes[j] }
  }
}

// One partner for each relation that has any. The main deck's reversal is always among them.
pub fn of(main: Form, original: Deck) -> List<Partner> {
  claim every partner in result { shares_none(partner.deck, original.transformed(main)) }
  claim every partner in result { deck.is_transformation(partner.deck, original) }
  claim any partner in result { partner.relation == :reversed }

  Kind.all.filter_map(relation => find(relation, main, original))
}

pub fn find(relation: Kind, main: Form, original: Deck) -> Partner? {
  claim if result is some(partner) {
    partner.relation == relation
      and partner.deck == original.transformed(partner.form)
      and fills_in(partner.deck, original.transformed(main))
  }

  claim if relation == :reversed { result is not none }

  main_deck = original.transformed(main)
  kind = main.kind.then(relation)
  proof reversal_fills_in(main, original)

  // The search starts from the main deck's own shift, to prefer its exact reversal.
  for distance in 0..12 {
    shift: Shift = (main.shift + distance) % 12
    form = Form { kind, shift }
    deck = original.transformed(form)
    if fills_in(deck, main_deck) { return Partner { relation, form, deck } }
  }

  none
}

proof fn reversal_fills_in(main: Form, original: Deck) {
  spec main_deck = original.transformed(main)
  spec reversal = original.transformed(Form { ..main, kind: main.kind.then(:reversed) })
  claim fills_in(reversal, main_deck)
}
