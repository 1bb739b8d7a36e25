// Where a handful's notes are placed on the piano.
must not panic

import ./note { Note }

// Middle C is at the bottom of octave 4.
pub type Octave = Int where 2 <= it <= 6

pub const octaves_from_top: List<Octave> = [6, 5, 4, 3, 2]

// A pitch is a MIDI note number, so middle C is 60.
pub type Pitch = Int where lowest <= it <= highest

pub const lowest = 36
pub const highest = 95

// A close chord stays inside its octave. A spread one is stacked upward in the deck's order.
pub type Voicing = close | spread

pub fn note_of(pitch: Pitch) -> Note { pitch % 12 }

pub fn octave_of(pitch: Pitch) -> Octave {
  claim pitch == 60 + 12 * (result - 4) + note_of(pitch)

  pitch / 12 - 1
}

pub fn name(pitch: Pitch) -> Text { "{note.name(note_of(pitch))}{octave_of(pitch)}" }

// A chord starts in its octave. Each later note of a spread one is the nearest above the one
// before, unless that's off the top of the piano. Any other note is in the octave too.
pub spec fn is_placed(pitches: [Pitch], notes: [Note], octave: Octave, voicing: Voicing) -> Bool {
  pitches.size == notes.size and every i, note in notes {
    in_octave = 60 + 12 * (octave - 4) + note
    if i == 0 or voicing == :close {
      pitches[i] == in_octave
    } else {
      above = pitches[i - 1] + (note - notes[i - 1]).floor_mod(12)
      pitches[i] == if above <= 95 { above } else { in_octave }
    }
  }
}

pub fn voice(notes: [Note], octave: Octave, voicing: Voicing) -> List<Pitch> {
  claim result.map(note_of) == notes
  claim is_placed(result, notes, octave, voicing)

  var pitches = List<Pitch>()
  for note in notes {
    stacked = if voicing == :spread { next_above(pitches.last(), note) } else { none }
    pitches.push(stacked else (12 * (octave + 1) + note))
  }

  pitches
}

// This is none at the top of the piano, where a spread chord starts again from its own octave.
fn next_above(below: Pitch?, note: Note) -> Pitch? {
  start = try below
  Pitch.of(start + (note - start).floor_mod(12))
}

expect voice([7, 10, 2], 4, :close).map(name) == ["G4", "B♭4", "D4"]
expect voice([7, 10, 2, 0], 2, :spread).map(name) == ["G2", "B♭2", "D3", "C4"]
expect voice([7, 2, 0, 4], 5, :spread).map(name) == ["G5", "D6", "C5", "E5"]
expect voice([0, 9], 4, :close) == [60, 69]
