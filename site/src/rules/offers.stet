// The decks that are offered for the next pass, which begin with the notes just heard.
must not panic

import ./deck { Deck }
import ./form { Form, Kind, Shift }
import ./note { Note }

pub const longest_link = 3

// `link` is how many of the deck's first notes are the last ones heard.
pub data Offer { form: Form, deck: Deck, link: Int }

// The notes may come in another order, since those of a chord are heard all at once.
pub spec fn begins_with_last(deck: Deck, heard: [Note], count: Int) -> Bool {
  1 <= count <= min(heard.size, 12)
    and (every i in 0..count { heard[heard.size - count..].has(deck.notes[i]) })
}

// No deck of the offer's kind, however it's shifted, begins with more of the last three notes.
pub spec fn has_longest_link(offer: Offer, heard: [Note], original: Deck) -> Bool {
  offer.link <= 3
    and every count in offer.link + 1..=3 { not can_link(offer.form.kind, count, heard, original) }
}

spec fn can_link(kind: Kind, count: Int, heard: [Note], original: Deck) -> Bool {
  any shift: Shift {
    begins_with_last(original.transformed(Form { kind, shift }), heard, count)
  }
}

// One deck of each kind, with the longest link that the kind allows.
pub fn after(heard: [Note], original: Deck) -> List<Offer> {
  proved require not heard.is_empty()
  claim result.map(offer => offer.form.kind) == Kind.all
  claim every offer in result { offer.deck == original.transformed(offer.form) }
  claim every offer in result { deck.is_transformation(offer.deck, original) }
  claim every offer in result { begins_with_last(offer.deck, heard, offer.link) }
  claim every offer in result { has_longest_link(offer, heard, original) }

  Kind.all.map(kind => best_of_kind(kind, heard, original))
}

pub fn best_of_kind(kind: Kind, heard: [Note], original: Deck) -> Offer {
  proved require not heard.is_empty()
  claim result.form.kind == kind and result.deck == original.transformed(result.form)
  claim begins_with_last(result.deck, heard, result.link)
  claim has_longest_link(result, heard, original)

  for link in reverse 2..=min(longest_link, heard.size) {
    invariant every count in link + 1..=3 { not can_link(kind, count, heard, original) }

    just_heard = heard[heard.size - link..]
    for at, first in just_heard {
      invariant every shift: Shift {
        rival = original.transformed(Form { kind, shift })
        not (just_heard[..at].has(rival.notes[0]) and begins_with_last(rival, heard, link))
      }

      offer = starting_on(first, kind, original)
      if offer.deck.notes[..link].all(note => just_heard.has(note)) {
        return Offer { ..offer, link }
      }
    }
  }

  starting_on(heard[heard.size - 1], kind, original)
}

// Any kind of deck can be shifted to start on any note.
fn starting_on(first: Note, kind: Kind, original: Deck) -> Offer {
  claim result.form.kind == kind and result.deck == original.transformed(result.form)
  claim result.deck.notes[0] == first and result.link == 1
  claim every shift: Shift {
    if original.transformed(Form { kind, shift }).notes[0] == first { result.form.shift == shift }
  }

  unshifted = original.transformed(Form { kind })
  shift: Shift = (first - unshifted.notes[0]).floor_mod(12)
  form = Form { kind, shift }
  Offer { form, deck: original.transformed(form), link: 1 }
}
