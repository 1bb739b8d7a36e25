import ./examples { berg }

fn spelled(form: Form) -> Text { note.names(berg().transformed(form).notes) }

test "the forms of Berg's row are the ones worked out by hand" {
  expect spelled(Form {}) == "G B♭ D F♯ A C E A♭ B C♯ E♭ F"
  expect spelled(Form { shift: 2 }) == "A C E A♭ B D F♯ B♭ C♯ E♭ F G"
  expect spelled(Form { kind: :flipped }) == "G E C A♭ F D B♭ F♯ E♭ C♯ B A"
  expect spelled(Form { kind: :reversed }) == "F E♭ C♯ B A♭ E C A F♯ D B♭ G"
  expect spelled(Form { kind: :both, shift: 1 }) == "B♭ C D E G B E♭ F♯ A C♯ F A♭"
}

test "a deck can't be short, be long or repeat a note" {
  expect Deck.of(note.all) is not none
  expect Deck.of([]) is none
  expect Deck.of(note.all[..11]) is none
  expect Deck.of(note.all + [0]) is none
  expect Deck.of([0, 1, 2, 3, 4, 5, 6, 7, 8, 9, 10, 10]) is none
}

test "a shuffle can put any note on top" {
  tops = Set.of(List.filled_by(200, seed => shuffled(seed).notes[0]))
  expect tops.size == 12
}
