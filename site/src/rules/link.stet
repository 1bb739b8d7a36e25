// A piece as text that fits in a web address: a digit for each card, then four letters for each
// step. Reading one plays its steps through the rules, so no link can hold a piece that breaks
// them.
import codec
import ./deck { Deck }
import ./form { Direction, Kind }
import ./note { Note }
import ./piece { Key, Move, Piece, Step, Wait }
import ./pitch { Voicing }
import ./round { Hand }

const step_bytes = 3
const step_letters = 4

// A move is written as its position here, so add any new ones at the end.
const moves: List<Move> = all_moves()

fn all_moves() -> List<Move> {
  var found = List<Move>()
  for hand in Hand.all {
    for count in 1..=6 {
      for octave in 2..=6 {
        found.push(:press(Key { hand, count, octave }))
        found.push(:lift(Key { hand, count, octave }))
      }
    }
  }

  found.push(:choose(none))
  found.push(:invite(none))
  for kind in Kind.all {
    found.push(:pin(kind))
    found.push(:invite(kind))
  }

  for voicing in Voicing.all { found.push(:voice(voicing)) }
  for kind in Kind.all { found.push(:choose(kind)) }
  for direction in Direction.all { found.push(:move_deck(direction)) }

  found
}

pub fn write(piece: Piece) -> Text {
  var bytes = List<u8>()
  for step in piece.steps {
    bytes.push(u8(moves.find(step.move) else panic("every move is listed")))
    bytes.put_be16(u16(step.wait))
  }

  piece.game.original.notes.map(note => note.hex(1)).join("") + codec.base64_url(bytes)
}

// A link that was cut short, as in a message, still gives the steps that it has whole.
pub fn read(text: [u8]) -> Piece? {
  if text.size < deck.size { return none }
  var piece = Piece(try read_deck(text[..deck.size]))
  letters = text[deck.size..]
  whole = letters[..letters.size - letters.size % step_letters]
  bytes = try codec.from_base64_exact(whole, codec.base64_url_safe)
  for chunk in bytes.chunks(step_bytes) { piece.apply(try read_step(chunk)) }

  for key in piece.held.keys() { piece.apply(Step { move: :lift(key) }) }

  piece
}

fn read_deck(digits: [u8]) -> Deck? {
  Deck.of(digits.filter_map(digit => Note.of(Int(try digit.to_digit(12)))))
}

fn read_step(bytes: [u8]) -> Step? {
  Step { wait: try Wait.of(Int(try bytes.be16(1))), move: try moves.get(Int(bytes[0])) }
}
