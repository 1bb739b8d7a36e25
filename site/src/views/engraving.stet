// Where things go on the piano roll. Across is in pixels, and down is in percent of its height.
import ../rules/piece { Chord }
import ../rules/pitch { Pitch }
import ../rules/round { Hand }

const pixels_a_second = 75.0

// This is longer than the widest roll shows, by more than a note can be heard for.
const drawn_milliseconds = 30_000

// At an earlier place, half of the roll shows what comes after.
pub const later_milliseconds = 10_000

// Note heads that are fewer semitones apart than this would overlap, so they go side by side.
const head_semitones = 4
const head_pixels = 18.0

pub fn across(milliseconds: Int) -> F64 { F64(milliseconds) * pixels_a_second / 1000.0 }

// Each octave is a fifth of the height, and has a margin that keeps its notes inside it.
pub fn down(sounded: Pitch) -> F64 {
  F64(6 - pitch.octave_of(sounded)) * 20.0 + F64(12 - pitch.note_of(sounded)) * 1.3 + 1.55
}

pub data Head { key pitch: Pitch, offset: F64 }

pub fn heads(pitches: [Pitch]) -> List<Head> {
  var placed = List<Head>()
  for sounded in pitches.sorted() {
    var offset = 0.0
    while placed.any(head => head.offset == offset and sounded - head.pitch < head_semitones) {
      offset += head_pixels
    }

    placed.push(Head { pitch: sounded, offset })
  }

  placed
}

// A thread joins the chords of one pass. `from` is the time and the last pitch of the one before.
pub data Mark { key number: Int, chord: Chord, from: (Int, Pitch)? }

// The chords that may be in sight when this time is at the roll's right edge.
pub fn marks(chords: [Chord], time: Int) -> List<Mark> {
  var found = List<Mark>(), latest = Map<Hand, (Int, Pitch)>()
  first = chords.partition_point(chord => chord.start < time - drawn_milliseconds)
  end = chords.partition_point(chord => chord.start <= time)
  for number in first..end {
    chord = chords[number]
    hand = chord.handful.hand
    from = if chord.handful.position > 0 { latest.get(hand) } else { none }
    found.push(Mark { number, chord, from })
    if chord.pitches.last() is some(last) { latest[hand] = (chord.start, last) }
  }

  found
}

expect heads([64, 60, 61, 62]).map(head => head.offset) == [0.0, 18.0, 36.0, 0.0]

test "a note is drawn in its octave's band, and above any lower note" (low: Pitch, high: Pitch) {
  band_top = F64(6 - pitch.octave_of(low)) * 20.0
  expect band_top < down(low) < band_top + 20.0
  if low < high { expect down(high) < down(low) }
}
