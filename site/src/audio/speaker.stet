// The way out to the ear. It's a port so that a test can listen in.
import browser
import ../rules/piece { Key, Move, Piece }
import ../rules/pitch { Pitch, highest, lowest }
import ./timbre

pub port Speaker {
  strike(key: Key, pitches: [Pitch])
  damp(key: Key)
}

// Sounds a move that has just been made in a piece.
pub fn sound(move: Move, piece: Piece) {
  claim if move is :press(key) and piece.chords.last() is some(chord) {
    Speaker.strike(key, chord.pitches) called and Speaker.strike.calls.size == 1
  } else {
    Speaker.strike never called
  }

  claim if move is :lift(key) { Speaker.damp(key) called } else { Speaker.damp never called }

  match move {
    :press(key) => if piece.chords.last() is some(chord) { Speaker.strike(key, chord.pitches) }
    :lift(key) => Speaker.damp(key)
    else => {}
  }
}

pub data WebAudio {}

pub WebAudio is Speaker {
  fn strike(self, key: Key, pitches: [Pitch]) { strike(key, pitches) }
  fn damp(self, key: Key) { damp(key) }
}

// The dampers are soft, so that even a quick tap sings. A damped note falls to a third of its
// loudness in this many seconds.
const damping = 0.28

data Room { context: AudioContext, input: GainNode }

// A browser allows sound only after a click or a key press, so this is made for the first note.
var room: Room? = none

var recordings = Map<Pitch, AudioBuffer>()
var dampers = Map<Key, GainNode>()

fn strike(key: Key, pitches: [Pitch]) {
  if @room is none and window.supports("AudioContext") { @room = build_room() }
  Room { context, input } = @room else return
  wake()
  damp(key)

  // A chord is louder than one note, but not six times louder.
  damper = GainNode(context, gain: 0.42 / F64(pitches.size).sqrt())
  damper.connect(input)
  @dampers[key] = damper

  buffers = pitches.map(pitch => recording(pitch))
  now = context.current_time
  for i, pitch in pitches {
    string = AudioBufferSourceNode(context, buffer: buffers[i])
    place = StereoPannerNode(context, pan: timbre.height(pitch) - 0.5)
    string.connect(place)
    place.connect(damper)

    // A chord is rolled very slightly, in the deck's order.
    string.start(now + 0.008 * F64(i))
  }
}

fn damp(key: Key) {
  damper = @dampers.swap_remove(key) else return
  wake()
  damper.gain.set_target_at_time(0.0, damper.context.current_time + 0.06, damping)
}

// A phone leaves the sound off until a finger has been lifted, and turns it off again for a call.
action wake() {
  overlap if running

  context = @room?.context else return
  if context.state != :running {
    await context.resume() catch _ {}
  }
}

fn build_room() -> Room {
  context = AudioContext(latency_hint: :interactive)
  input = GainNode(context)
  echo = ConvolverNode(context, buffer: echo_buffer(context.sample_rate))
  echo_level = GainNode(context, gain: 0.45)
  limiter = DynamicsCompressorNode(context, threshold: -9, knee: 6, ratio: 16, attack: 0.002)
  input.connect(limiter)
  input.connect(echo)
  echo.connect(echo_level)
  echo_level.connect(limiter)
  limiter.connect(context.destination)
  Room { context, input }
}

fn echo_buffer(rate: F64) -> AudioBuffer {
  (left, right) = (timbre.room_echo(rate, 1), timbre.room_echo(rate, 2))
  buffer = AudioBuffer(length: left.size, number_of_channels: 2, sample_rate: rate)
  buffer.copy_to_channel(Float32Array(left), 0)
  buffer.copy_to_channel(Float32Array(right), 1)
  buffer
}

fn recording(pitch: Pitch) -> AudioBuffer {
  if @recordings.get(pitch) is some(buffer) { return buffer }
  samples = timbre.samples(pitch)
  buffer = AudioBuffer(length: samples.size, sample_rate: timbre.sample_rate)
  buffer.copy_to_channel(Float32Array(samples), 0)
  @recordings[pitch] = buffer
  buffer
}

// Once someone is playing, the other notes are made one at a time, so no chord has to wait for six.
task record_ahead {
  run while @room is not none

  for pitch in lowest..=highest {
    await sleep(60ms)
    _ = recording(pitch)
  }
}
