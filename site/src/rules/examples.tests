// The rows and the piece that the tests share. Each text is what follows the # in a link.
import ./deck { Deck }
import ./link
import ./note { Note }
import ./piece { Piece }

// The row of Berg's Violin Concerto: G B♭ D F♯ A C, E A♭ B C♯ E♭ F.
pub const berg_link = "7a269048b135"

// The row of Schoenberg's Piano Piece, op. 33a: B♭ F C B A F♯, C♯ E♭ G A♭ D E.
pub const schoenberg_link = "a50b96137824"

// The row of Webern's Concerto has a partner of every kind, and so the longest titles.
pub const webern_link = "ba2376845019"

// Three passes on Berg's row, with a tap each second. The fourth is low, and is held for two and a
// half, through the fifth and the sixth.
pub const eight_taps_link =
  "{berg_link}NgAANwGQGgJYGwGQhQAAGAJYGQGQMgJYBgPoBwGQEAJYEQGQMwBkGAH0GQGQhgAABgJYBwGQ"

pub fn piece_in(text: Str) -> Piece { link.read(text) else panic("the link holds a piece") }

pub fn eight_taps() -> Piece { piece_in(eight_taps_link) }

// These are spelled out, so that they don't depend on the code that reads links.
pub fn berg() -> Deck { deck_of([7, 10, 2, 6, 9, 0, 4, 8, 11, 1, 3, 5]) }

pub fn schoenberg() -> Deck { deck_of([10, 5, 0, 11, 9, 6, 1, 3, 7, 8, 2, 4]) }

pub fn webern() -> Deck { deck_of([11, 10, 2, 3, 7, 6, 8, 4, 5, 0, 1, 9]) }

fn deck_of(notes: [Note]) -> Deck { Deck.of(notes) else panic("the row is a deck") }
