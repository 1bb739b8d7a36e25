import ./deck { Deck }

// The row of Berg's Violin Concerto: G B♭ D F♯ A C E A♭ B C♯ E♭ F.
pub fn berg() -> Deck {
  Deck.of([7, 10, 2, 6, 9, 0, 4, 8, 11, 1, 3, 5]) else panic("Berg's row is a deck")
}
