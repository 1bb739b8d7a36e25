// The decks that are offered for the next pass, which begin with the notes just heard.
import ./deck { Deck }
import ./form { Form, Kind, Shift }
import ./note { Note }

pub const longest_link = 3

// `link` is how many of the deck's first notes are the last ones heard.
pub data Offer { form: Form, deck: Deck, link: Int }

// The notes may come in another order, since those of a chord are heard all at once.
pub spec fn begins_with_last(deck: Deck, heard: [Note], count: Int) -> Bool {
  1 <= count <= min(heard.size, 12)
    and (every i in 0..count { heard[heard.size - count..].has(deck.notes[i]) })
}

// One deck of each kind, with the longest link that the kind allows.
pub fn after(heard: [Note], original: Deck) -> List<Offer> {
  proved require not heard.is_empty()
  claim result.map(offer => offer.form.kind) == Kind.all
  claim every offer in result { offer.deck == original.transformed(offer.form) }
  claim every offer in result { deck.is_transformation(offer.deck, original) }
  claim every offer in result { begins_with_last(offer.deck, heard, offer.link) }

  Kind.all.map(kind => best_of_kind(kind, heard, original))
}

fn best_of_kind(kind: Kind, heard: [Note], original: Deck) -> Offer {
  proved require not heard.is_empty()
  claim result.form.kind == kind and result.deck == original.transformed(result.form)
  claim begins_with_last(result.deck, heard, result.link)

  for link in reverse 2..=min(longest_link, heard.size) {
    just_heard = heard[heard.size - link..]
    for first in just_heard {
      offer = starting_on(first, kind, original)
      if offer.deck.notes[..link].all(note => just_heard.has(note)) {
        return Offer { ..offer, link }
      }
    }
  }

  starting_on(heard[heard.size - 1], kind, original)
}

// Any kind of deck can be shifted to start on any note.
fn starting_on(first: Note, kind: Kind, original: Deck) -> Offer {
  claim result.form.kind == kind and result.deck == original.transformed(result.form)
  claim result.deck.notes[0] == first and result.link == 1

  unshifted = original.transformed(Form { kind })
  shift: Shift = (first - unshifted.notes[0]).floor_mod(12)
  form = Form { kind, shift }
  Offer { form, deck: original.transformed(form), link: 1 }
}
