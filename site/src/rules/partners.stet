// The decks that a second hand may play beside the main one. Musicians call two such decks
// combinatorial.
must not panic

import ./deck { Deck }
import ./form { Form, Kind, Shift }

pub const half = 6

// `relation` is how the deck stands to the main one, and `form` is how it stands to the original.
pub data Partner { relation: Kind, form: Form, deck: Deck }

// Whether the two decks' first halves have no note in common, and likewise their second halves.
// Each half of the partner then has just the notes that the main deck's half is missing.
pub fn fills_in(partner: Deck, main: Deck) -> Bool {
  every i in 0..half {
    every j in 0..half {
      partner.notes[i] != main.notes[j] and partner.notes[half + i] != main.notes[half + j]
    }
  }
}

pub spec fn shares_none(partner: Deck, main: Deck) -> Bool {
  every i in 0..6 {
    every j in 0..6 { partner.notes[i] != main.notes[j] }
  }
}

// Whether any deck that stands in this relation to the main one shares none of its first six notes.
pub spec fn exists(relation: Kind, main: Form, original: Deck) -> Bool {
  any shift: Shift { is_partner(relation, shift, main, original) }
}

spec fn is_partner(relation: Kind, shift: Shift, main: Form, original: Deck) -> Bool {
  shares_none(candidate(relation, shift, main, original), original.transformed(main))
}

spec fn candidate(relation: Kind, shift: Shift, main: Form, original: Deck) -> Deck {
  original.transformed(Form { kind: main.kind.then(relation), shift })
}

// One partner for each relation that has any. The main deck's reversal is always among them.
pub fn of(main: Form, original: Deck) -> List<Partner> {
  claim every partner in result { shares_none(partner.deck, original.transformed(main)) }
  claim every partner in result { deck.is_transformation(partner.deck, original) }
  claim any partner in result { partner.relation == :reversed }
  claim every partner in result { find(partner.relation, main, original) == partner }
  claim every relation: Kind {
    result.count(partner => partner.relation == relation)
      == if exists(relation, main, original) { 1 } else { 0 }
  }

  Kind.all.filter_map(relation => find(relation, main, original))
}

pub fn find(relation: Kind, main: Form, original: Deck) -> Partner? {
  claim if result is some(partner) {
    partner.relation == relation
      and partner.form.kind == main.kind.then(relation)
      and partner.deck == original.transformed(partner.form)
      and fills_in(partner.deck, original.transformed(main))
  }

  claim (result is not none) == exists(relation, main, original)
  claim if relation == :reversed { result is not none }

  main_deck = original.transformed(main)
  kind = main.kind.then(relation)
  proof reversal_fills_in(main, original)

  // The search starts from the main deck's own shift, to prefer its exact reversal.
  for distance in 0..12 {
    invariant every tried: Shift {
      if (tried - main.shift).floor_mod(12) < distance {
        not is_partner(relation, tried, main, original)
      }
    }

    shift: Shift = (main.shift + distance) % 12
    form = Form { kind, shift }
    deck = original.transformed(form)
    proof second_halves_follow(deck, main_deck)
    if fills_in(deck, main_deck) { return Partner { relation, form, deck } }
  }

  none
}

// If the first halves have no note in common, they take up all twelve, so the second halves do too.
proof fn second_halves_follow(partner: Deck, main: Deck) {
  claim fills_in(partner, main) == shares_none(partner, main)

  if shares_none(partner, main) {
    spec firsts = partner.notes[..6] + main.notes[..6]
    pigeonhole_in_range(firsts, note => note, 0, 12)
    prove every i in 6..12 { firsts.has(partner.notes[i]) }
  }
}

// A relation that has a partner for one main deck has one for them all.
pub proof fn follows(relation: Kind, from: Form, to: Form, original: Deck) {
  require exists(relation, from, original)
  claim exists(relation, to, original)

  prove every shift: Shift {
    if is_partner(relation, shift, from, original) { exists(relation, to, original) }
  } by {
    stays_apart(relation, shift, from, to, original)
  }
}

// The shift that keeps a partner as far from the main deck as it was. A flip turns that gap over.
spec fn carried(shift: Shift, from: Form, to: Form) -> Shift {
  gap = shift - from.shift
  (to.shift + if from.kind.is_flipped == to.kind.is_flipped { gap } else { -gap }).floor_mod(12)
}

// Transforming both decks alike brings no two notes together, though a reversal swaps the halves.
proof fn stays_apart(relation: Kind, shift: Shift, from: Form, to: Form, original: Deck) {
  require is_partner(relation, shift, from, original)
  claim is_partner(relation, carried(shift, from, to), to, original)

  second_halves_follow(candidate(relation, shift, from, original), original.transformed(from))
  prove every i in 0..6 {
    every j in 0..6 {
      candidate(relation, carried(shift, from, to), to, original).notes[i]
        != original.transformed(to).notes[j]
    }
  } by {
    cards_stay_apart(relation, shift, from, to, original, i, j)
  }
}

proof fn cards_stay_apart(
  relation: Kind,
  shift: Shift,
  from: Form,
  to: Form,
  original: Deck,
  i: Int,
  j: Int,
) {
  require 0 <= i < 6 and 0 <= j < 6

  spec is_swapped = from.kind.is_reversed != to.kind.is_reversed
  spec partner =
    candidate(relation, shift, from, original).notes[if is_swapped { 11 - i } else { i }]
  spec main = original.transformed(from).notes[if is_swapped { 11 - j } else { j }]
  spec new_partner = candidate(relation, carried(shift, from, to), to, original).notes[i]
  spec new_main = original.transformed(to).notes[j]
  claim (partner == main) == (new_partner == new_main)

  // Both pairs come from the same two cards of the original. A base is a card before its shift.
  spec axis = 2 * original.notes[0]
  spec partner_source = original.notes[if to.kind.then(relation).is_reversed { 11 - i } else { i }]
  spec main_source = original.notes[if to.kind.is_reversed { 11 - j } else { j }]
  spec partner_base = if from.kind.then(relation).is_flipped {
    axis - partner_source
  } else {
    partner_source
  }

  spec main_base = if from.kind.is_flipped { axis - main_source } else { main_source }
  prove partner == (partner_base + shift).floor_mod(12)
  prove main == (main_base + from.shift).floor_mod(12)
  if from.kind.is_flipped == to.kind.is_flipped {
    prove new_main == (main_base + to.shift).floor_mod(12)

    // The interval between the two cards is what it was.
    prove (new_partner - new_main - (partner - main)).floor_mod(12) == 0
  } else {
    prove new_main == (axis - main_base + to.shift).floor_mod(12)
    prove new_partner == (axis - partner_base + carried(shift, from, to)).floor_mod(12)

    // The interval between the two cards is turned upside down.
    prove (new_partner - new_main + (partner - main)).floor_mod(12) == 0
  }
}

proof fn reversal_fills_in(main: Form, original: Deck) {
  spec main_deck = original.transformed(main)
  spec reversal = original.transformed(Form { ..main, kind: main.kind.then(:reversed) })
  claim fills_in(reversal, main_deck)
}
