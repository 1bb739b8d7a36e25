// A piece as a standard MIDI file, with a channel for each hand.
import ./piece { Piece }
import ./pitch { Pitch }
import ./round { Hand }

// A file's tempo is two beats a second unless it says otherwise, so a tick is a millisecond.
const ticks_a_beat = 500
const velocity = 80

const note_on: u8 = 0x90
const note_off: u8 = 0x80
const end_of_track: List<u8> = [0, 0xff, 0x2f, 0]

data Tone { hand: Hand, pitch: Pitch, start: Int, end: Int }
data Message { time: Int, bytes: List<u8> }

pub fn write(piece: Piece) -> List<u8> {
  var track = List<u8>(), time = 0
  for message in tones(piece).flat_map(messages).sorted_by(message => message.time) {
    track += variable_length(message.time - time) + message.bytes
    time = message.time
  }

  // The header says that this is format 0, which has one track.
  var header = List<u8>()
  for field in [0, 1, ticks_a_beat] { header.put_be16(u16(field)) }

  chunk("MThd", header) + chunk("MTrk", track + end_of_track)
}

// A channel can't hold one pitch twice, so a tone ends if its pitch is struck again. The new one
// then lasts until the last key that holds that pitch is let go.
fn tones(piece: Piece) -> List<Tone> {
  // While a key holds a note, its hand's channel is sounding that pitch.
  claim every chord in piece.chords {
    every pitch in chord.pitches {
      every time in chord.start..(chord.end else piece.time) {
        is_sounding(result, chord.handful.hand, pitch, time)
      }
    }
  }

  held = piece.chords.flat_map(chord => chord.pitches.map(pitch => Tone {
    hand: chord.handful.hand,
    pitch,
    start: chord.start,
    end: chord.end else piece.time,
  }))

  var found = List<Tone>(), latest = Map<(Hand, Pitch), Int>()
  for done, tone in held {
    invariant every key, i in latest {
      0 <= i < found.size and (found[i].hand, found[i].pitch) == key
    }

    invariant every it in held[..done] {
      every time in it.start..it.end { is_sounding(found, it.hand, it.pitch, time) }
    }

    var end = tone.end
    if latest.get((tone.hand, tone.pitch)) is some(i) {
      end = max(end, found[i].end)
      found[i].end = min(found[i].end, tone.start)
    }

    latest[(tone.hand, tone.pitch)] = found.size
    found.push(Tone { ..tone, end })
  }

  found
}

spec fn is_sounding(all: [Tone], hand: Hand, pitch: Pitch, time: Int) -> Bool {
  any tone in all {
    tone.hand == hand and tone.pitch == pitch and tone.start <= time < tone.end
  }
}

fn messages(tone: Tone) -> List<Message> {
  channel = u8(Int(tone.hand))
  [
    Message { time: tone.start, bytes: [note_on + channel, u8(tone.pitch), velocity] },
    Message { time: tone.end, bytes: [note_off + channel, u8(tone.pitch), 0] },
  ]
}

// Seven bits go in each byte, highest first, and every byte but the last has its top bit set.
fn variable_length(number: Int) -> List<u8> {
  var bytes: List<u8> = [u8(number % 128)], rest = number / 128
  while rest > 0 {
    bytes.insert(0, u8(128 + rest % 128))
    rest /= 128
  }

  bytes
}

fn chunk(name: Str, body: [u8]) -> List<u8> {
  var bytes: List<u8> = name.bytes
  bytes.put_be32(u32(body.size))
  bytes + body
}
