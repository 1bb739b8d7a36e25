// Rows from well-known pieces.
import ./deck { Deck }
import ./note { Note }

pub table Row     | composer: Str  | work: Str                 | notes: [Note] {
  violin_concerto | "Berg"         | "Violin Concerto"         | [7, 10, 2, 6, 9, 0, 4, 8, 11, 1, 3, 5]
  piano_suite     | "Schoenberg"   | "Suite for Piano, op. 25" | [4, 5, 7, 1, 6, 3, 8, 2, 11, 0, 9, 10]
  concerto        | "Webern"       | "Concerto, op. 24"        | [11, 10, 2, 3, 7, 6, 8, 4, 5, 0, 1, 9]
  notebook        | "Dallapiccola" | "Quaderno musicale"       | [10, 11, 3, 6, 8, 2, 1, 5, 7, 0, 9, 4]
}

expect Row.all.all(row => Deck.of(row.notes) is not none)
