// A deck is the twelve notes in some order. Musicians call it a tone row.
must not panic

import random
import ./form { Form, Shift }
import ./note { Note }

pub const size = 12

pub type Deck { pub readonly notes: List<Note> }
  claim has_each_note_once(@notes)

pub spec fn has_each_note_once(notes: [Note]) -> Bool {
  notes.size == size
    and notes.all_distinct(note => note)
    and every wanted in 0..size { notes.has(wanted) }
}

pub fn Deck.of(notes: [Note]) -> Deck? {
  claim (result is none) == not has_each_note_once(notes)
  claim if result is some(deck) { deck.notes == notes }

  if notes.size != size or not note.all.all(wanted => notes.has(wanted)) { return none }
  for later in 0..size {
    if notes[..later].has(notes[later]) { return none }
  }

  Deck { notes }
}

pub fn shuffled(seed: Int) -> Deck {
  var notes = copy note.all, generator = random.new(seed)
  generator.shuffle(edit notes)
  proof permutation_distinct(notes, note.all, note => note)
  Deck { notes }
}

pub fn Deck.transformed(self, form: Form) -> Deck {
  claim is_transformation(result, self)
  claim every i in 0..size {
    source = @notes[if form.kind.is_reversed { 11 - i } else { i }]
    mirrored = if form.kind.is_flipped { 2 * @notes[0] - source } else { source }
    result.notes[i] == (mirrored + form.shift).floor_mod(12)
  }

  moved = @moved(form)
  if form.kind.is_reversed { moved.reversed() } else { moved }
}

fn Deck.reversed(self) -> Deck {
  claim every i in 0..size { result.notes[i] == @notes[11 - i] }

  Deck { notes: @notes.reversed() }
}

// A flip mirrors the notes around the deck's first one, so each step up becomes a step down.
fn Deck.moved(self, form: Form) -> Deck {
  claim every from in 0..size {
    every to in 0..size {
      step(result, from, to)
        == if form.kind.is_flipped { step(self, to, from) } else { step(self, from, to) }
    }
  }

  if form.kind.is_flipped { @mirrored(2 * @notes[0] + form.shift) } else { @raised(form.shift) }
}

fn Deck.raised(self, semitones: Shift) -> Deck {
  notes = @notes.map(note => wrapped(note + semitones))
  prove every wanted in 0..size { @notes.has(wrapped(wanted - semitones)) }
  Deck { notes }
}

fn Deck.mirrored(self, sum: Int) -> Deck {
  proved require 0 <= sum < 36

  notes = @notes.map(note => wrapped(sum - note))
  prove every wanted in 0..size { @notes.has(wrapped(sum - wanted)) }
  Deck { notes }
}

fn wrapped(semitones: Int) -> Note { semitones.floor_mod(12) }

// A true transformation, as a listener would judge it: its steps from note to note are the
// original's, all the same way up or all upside down, and taken forward or backward.
pub spec fn is_transformation(deck: Deck, original: Deck) -> Bool {
  (every i in 0..11 { step(deck, i, i + 1) == step(original, i, i + 1) })
    or (every i in 0..11 { step(deck, i, i + 1) == step(original, i + 1, i) })
    or (every i in 0..11 { step(deck, i, i + 1) == step(original, 11 - i, 10 - i) })
    or (every i in 0..11 { step(deck, i, i + 1) == step(original, 10 - i, 11 - i) })
}

// Whether each card is this many semitones above the one that it replaced, with C coming after B.
pub spec fn is_moved_by(semitones: Int, deck: Deck, before: Deck) -> Bool {
  every i in 0..12 { deck.notes[i] == (before.notes[i] + semitones).floor_mod(12) }
}

// Whether each card is as far from the next as it was.
pub spec fn has_same_tune(deck: Deck, before: Deck) -> Bool {
  every i in 0..11 { step(deck, i, i + 1) == step(before, i, i + 1) }
}

// The semitones up from the note at one position to the note at another.
spec fn step(deck: Deck, from: Int, to: Int) -> Int {
  (deck.notes[to] - deck.notes[from]).floor_mod(12)
}
