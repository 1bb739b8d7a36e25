import ./deck { Deck }

// The row of Berg's Violin Concerto: G B♭ D F♯ A C E A♭ B C♯ E♭ F.
pub fn berg() -> Deck {
  Deck.of([7, 10, 2, 6, 9, 0, 4, 8, 11, 1, 3, 5]) else panic("Berg's row is a deck")
}

// The row of Schoenberg's Piano Piece, op. 33a: B♭ F C B A F♯ C♯ E♭ G A♭ D E.
pub fn schoenberg() -> Deck {
  Deck.of([10, 5, 0, 11, 9, 6, 1, 3, 7, 8, 2, 4]) else panic("Schoenberg's row is a deck")
}
