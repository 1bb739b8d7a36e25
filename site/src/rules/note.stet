// The twelve notes, without regard to octave.

// A note is its distance above C, in semitones.
pub type Note = Int where 0 <= it < 12

pub const all: List<Note> = [0, 1, 2, 3, 4, 5, 6, 7, 8, 9, 10, 11]

pub table name(note: Note) -> Str {
  0    => "C"
  1    => "C♯"
  2    => "D"
  3    => "E♭"
  4    => "E"
  5    => "F"
  6    => "F♯"
  7    => "G"
  8    => "A♭"
  9    => "A"
  10   => "B♭"
  else => "B"
}

pub fn names(notes: [Note]) -> Text { notes.map(note => name(note)).join(" ") }

pub fn is_black_key(note: Note) -> Bool { note is 1 | 3 | 6 | 8 | 10 }

expect names(all.filter(is_black_key)) == "C♯ E♭ F♯ A♭ B♭"
expect names(all.filter(note => not is_black_key(note))) == "C D E F G A B"
