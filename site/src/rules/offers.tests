import ./examples { berg }

fn summary(offer: Offer) -> Text {
  "{offer.form.title()}: {note.names(offer.deck.notes[..offer.link])}"
}

test "after Berg's row, its reversal picks up all of the last three notes" {
  expect after(berg().notes, berg()).map(summary) == [
    "Shifted, up 10: F",
    "Flipped, up 10: F",
    "Reversed: F E♭ C♯",
    "Flipped and reversed, up 4: C♯ E♭ F",
  ]
}

test "one note is enough to go on from" {
  expect after([0], berg()).map(offer => offer.deck.notes[0]) == [0, 0, 0, 0]
}

test "no deck of an offer's kind has a longer link" (seed: Int, other_seed: Int) {
  original = deck.shuffled(seed)
  heard = deck.shuffled(other_seed).notes
  for offer in after(heard, original) {
    for shift in 0..12 {
      rival = original.transformed(Form { kind: offer.form.kind, shift })
      for link in offer.link + 1..=3 {
        expect rival.notes[..link].sorted() != heard[12 - link..].sorted()
      }
    }
  }
}

test "only the last three notes count, however many two hands have played" {
  before = note.all[..each(0..=12)]
  expect after(before + berg().notes, berg()).map(offer => offer.link) == [1, 1, 3, 3]
}

// Old links rely on this, since they name only the kind of deck that was picked.
test "of decks with equally long links, the one that starts on the earliest note is offered" {
  // C E A♭ has the same notes when it's shifted up by four or by eight.
  original = Deck.of([0, 4, 8, 1, 2, 3, 5, 6, 7, 9, 10, 11]) else panic("this is a deck")
  expect summary(after([4, 0, 8], original)[0]) == "Shifted, up 4: E A♭ C"
}
