// The piece that's being played, the place in it, and the choices that are made there.
import ./rules/deck { Deck }
import ./rules/form { Direction, Kind }
import ./rules/piece { Move, Piece, Step }
import ./rules/pitch { Voicing }
import ./rules/revision { Cut }

pub var piece = Piece(random_deck())

// Counts the pieces and takes that have been loaded. Within one, steps are only ever added.
pub var piece_number = 0

// At an earlier place, this is what a tap would leave of the piece, with any choices being tried.
pub var cut: Cut? = none

// What the next tap or choice carries on from.
pub live here = if @cut is some(cut) { cut.kept } else { @piece }
pub live place = @here.chords.size

pub fn random_deck() -> Deck { deck.shuffled(Random.below(1 << 50)) }

// These three only change the vars above. app.stet names the one caller of each, which sees to the
// keys and the sound.
pub fn set_piece(take other: Piece) {
  @piece = other
  @cut = none
  @piece_number += 1
}

pub fn set_place(place: Int) { @cut = revision.cut_at(place, @piece) }

pub fn add_step(step: Step) { @piece.apply(step) }

pub fn choose(kind: Kind?) { make_choice(:choose(kind)) }

pub fn invite(partner: Kind?) { make_choice(:invite(partner)) }

pub fn set_voicing(voicing: Voicing) { make_choice(:voice(voicing)) }

pub fn move_deck(direction: Direction) {
  if @here.game.can_move_deck() { make_choice(:move_deck(direction)) }
}

// A choice makes no sound, so it takes up none of the piece's time.
fn make_choice(move: Move) {
  if edit @cut is some(cut) { cut.kept.apply(Step { move }) } else { @piece.apply(Step { move }) }
}
