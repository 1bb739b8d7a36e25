// A piece is a deck and the steps that were played on it. Its chords follow from those, so playing
// the steps again gives the same music.
import ./deck { Deck }
import ./form { Direction, Form, Kind }
import ./game { Game, Pick }
import ./note { Note }
import ./pitch { Octave, Pitch, Voicing }
import ./round { Count, Hand, Handful }

// One of the places that can be pressed.
pub data Key { hand: Hand, count: Count, octave: Octave }

pub const counts: List<Count> = [1, 2, 3, 4, 6]

// The page never makes a `pin`. That's what a pick meant in old links.
pub type Move =
  | press(Key)
  | lift(Key)
  | choose(Kind?)
  | pin(Kind)
  | invite(Kind?)
  | voice(Voicing)
  | move_deck(Direction)

// Times are in milliseconds. A note has died away by the end of the longest wait.
pub const longest_wait = 8000

pub type Wait = Int where 0 <= it <= longest_wait

// `wait` is the time since the step before.
pub data Step { wait: Wait = 0, move: Move }

// What one press sounded. `pass` counts the passes that were over by then, `form` is the main
// hand's deck at the time, and `end` is none while it's held.
pub type Chord {
  pub readonly handful: Handful,
  pub readonly pitches: List<Pitch>,
  pub readonly pass: Int,
  pub readonly form: Form,
  pub readonly start: Int,
  pub readonly end: Int? = none,
}
  claim @pitches.map(pitch.note_of) == @handful.notes

// `held` has the position in `chords` of the one that each key is holding.
pub type Piece {
  pub readonly game: Game,
  pub readonly voicing: Voicing = :close,
  pub readonly steps: List<Step> = [],
  pub readonly chords: List<Chord> = [],
  pub readonly held: Map<Key, Int> = Map(),
  pub readonly time: Int = 0,
}
  // The chords have every note that was dealt, in order, and no others.
  claim every hand: Hand {
    @chords.flat_map(chord => notes_by(hand, chord)) == @game.played(hand)
  }
  claim @chords.flat_map(chord => chord.handful.notes) == @game.heard()
  claim every _, position in @held { 0 <= position < @chords.size }

spec fn notes_by(hand: Hand, chord: Chord) -> [Note] {
  if chord.handful.hand == hand { chord.handful.notes } else { [] }
}

// The rule as a listener would put it. Count off a whole piece's notes in twelves, whichever hands
// and decks they came from, and no twelve has a note twice.
pub proof fn no_note_returns_early(piece: Piece) {
  spec notes = piece.chords.flat_map(chord => chord.handful.notes)
  claim game.repeats_none_in_twelve(notes)
}

pub fn Piece.new(take original: Deck) -> Piece { Piece { game: Game(original) } }

pub fn Piece.apply(edit self, step: Step) {
  // A press adds one chord, which is the one that its key asks for. Nothing else adds any.
  claim @chords.size == old @chords.size + if step.move is :press(_) { 1 } else { 0 }
  claim if step.move is :press(key) {
    chord = @chords[old @chords.size]
    (old @game.round).is_owed(chord.handful, key.hand, key.count)
      and pitch.is_placed(chord.pitches, chord.handful.notes, key.octave, old @voicing)
      and chord.start == old @time + step.wait
  }

  // Each other move does what it names.
  claim if step.move is :lift(key) {
    not @held.has(key) and if (old @held).get(key) is some(i) { @chords[i].end == @time }
  }

  claim if step.move is :choose(kind) {
    every offer in (old @game).offers() {
      if kind == offer.form.kind {
        @game.pick == Pick.tile(offer.form.kind) and @game.next() == offer.form
      }
    }
  }

  claim if step.move is :pin(kind) {
    every offer in (old @game).offers() {
      if kind == offer.form.kind { @game.pick == Pick.pinned(offer.form) }
    }
  }

  claim if step.move is :invite(kind) {
    every tile in (old @game).partners() {
      if kind == tile.relation { @game.partner == kind }
    }
  }

  claim if step.move is :move_deck(direction) {
    if (old @game).can_move_deck() {
      @game.is_moved(direction, old @game)
    } else {
      @game == old @game
    }
  }

  claim @voicing == if step.move is :voice(voicing) { voicing } else { old @voicing }

  // A pick stays until it's replaced or taken back, or for a deck, until its pass begins.
  // So does a deck that was moved.
  claim if step.move is not :choose(_)
      and step.move is not :pin(_)
      and step.move is not :move_deck(_) {
    is_used_up = step.move is :press(_) and (old @game).is_between_rounds()
    is_renewed = step.move is :press(_) and @game.pick is some(:tile(_))
    @game.pick == (if is_used_up { none } else { old @game.pick })
      and @game.has_moved_deck == (old @game.has_moved_deck and not is_used_up)
      and (is_renewed or @game.next() == (old @game).next())
  }

  claim if step.move is not :invite(_) { @game.partner == old @game.partner }
  claim if step.move is :choose(none) {
    @game.pick is none
      and not @game.has_moved_deck
      and @game.next() == (old @game).latest().main.form
  }

  claim if step.move is :invite(none) { @game.partner is none }

  // What has been recorded stays as it was, except that a chord may end.
  claim every i, before in old @chords {
    @chords[i].pitches == before.pitches
      and @chords[i].handful == before.handful
      and @chords[i].start == before.start
  }

  // A chord ends only when its own key is lifted or pressed again.
  claim every i, before in old @chords {
    @chords[i].end == match step.move {
      :press(key) | :lift(key) if (old @held).get(key) == i => some(@time)
      else => before.end
    }
  }

  claim if step.move is :press(key) {
    @held.get(key) == old @chords.size and @chords[old @chords.size].end is none
  }

  claim every key, i in old @held {
    if step.move != :press(key) and step.move != :lift(key) { @held.get(key) == i }
  }

  claim @time == old @time + step.wait
  claim @steps == old @steps + [step] and @game.original == old @game.original

  @steps.push(step)
  @time += step.wait
  match step.move {
    :press(key) => @press(key)
    :lift(key) => @lift(key)
    :choose(kind) => @game.choose(kind)
    :pin(kind) => @game.pin(kind)
    :invite(partner) => @game.invite(partner)
    :voice(voicing) => @voicing = voicing
    :move_deck(direction) => @game.move_deck(direction)
  }
}

// The chord that a key would sound if it were pressed now.
pub fn Piece.preview(self, key: Key) -> Chord {
  handful = @game.round.peek(key.hand, key.count)
  pitches = pitch.voice(handful.notes, key.octave, @voicing)
  Chord { handful, pitches, pass: @game.finished.size, form: @game.round.main.form, start: @time }
}

fn Piece.press(edit self, key: Key) {
  @lift(key)
  chord = @preview(key)
  _ = @game.deal(key.hand, key.count)
  @held[key] = @chords.size
  @chords.push(chord)
}

fn Piece.lift(edit self, key: Key) {
  position = @held.swap_remove(key) else return
  @chords[position].end = @time
}
