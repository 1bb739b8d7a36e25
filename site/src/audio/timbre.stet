// The piano's sound and the room's, worked out sample by sample.
import math { pi, tau }
import random
import ../rules/pitch { Pitch, highest, lowest }

pub const sample_rate = 32_000

const most_partials = 18
const highest_frequency = 8000.0

// The hammer strikes this far along the string, which weakens the partials that are still there.
const strike_point = 0.118

// One sine wave in a note, which falls to a third of its loudness every `decay` seconds.
data Partial { frequency: F64, loudness: F64, decay: F64 }

pub fn frequency(pitch: Pitch) -> F64 { 440.0 * (F64(pitch - 69) / 12.0).exp2() }

// From 0 at the bottom of the piano to 1 at the top.
pub fn height(pitch: Pitch) -> F64 { F64(pitch - lowest) / F64(highest - lowest) }

// One note, from the hammer's blow until it has died away.
pub fn samples(pitch: Pitch) -> List<F32> {
  seconds = 6.0 - 4.0 * height(pitch)
  var wave = List.filled(length_of(seconds), 0.0)
  for partial in partials(pitch, seconds) { add(edit wave, partial) }

  peak = wave.map(sample => sample.abs()).max() else 1.0
  attack = F64(length_of(0.003))
  fade = F64(length_of(0.5))
  List.filled_by(wave.size, i => {
    envelope = min(F64(i) / attack, F64(wave.size - 1 - i) / fade).clamp(0.0, 1.0)
    F32(wave[i] / peak * envelope)
  })
}

fn length_of(seconds: F64) -> Size { (seconds * F64(sample_rate)).to_int_clamped(0, 1 << 20) }

fn partials(pitch: Pitch, seconds: F64) -> List<Partial> {
  // A stiff string's overtones are a little sharp, and more so in the treble.
  stiffness = 0.00012 * (3.0 * height(pitch)).exp()
  rolloff = 1.5 + 1.1 * height(pitch)

  // These two are the knock of the hammer on the frame.
  var found: List<Partial> = [
    Partial { frequency: 140.0, loudness: 0.07, decay: 0.015 },
    Partial { frequency: 610.0, loudness: 0.04, decay: 0.008 },
  ]

  for number in 1..=most_partials {
    n = F64(number)
    frequency = n * frequency(pitch) * (1.0 + stiffness * (n * n - 1.0)).sqrt()
    if frequency > highest_frequency { break }
    loudness = (pi * n * strike_point).sin().abs() / n.pow(rolloff)
    decay = seconds / (2.8 + 0.5 * n)

    // A second string, barely out of tune, gives the loud start and then the long shimmer.
    found.push(Partial { frequency, loudness: 0.4 * loudness, decay })
    found.push(Partial {
      frequency: frequency * 1.0008,
      loudness: 0.6 * loudness,
      decay: decay / 5.0,
    })
  }

  found
}

// Each sample of a dying sine wave follows from the two before it, so this needs no call to `sin`.
fn add(edit wave: List<F64>, partial: Partial) {
  angle = tau * partial.frequency / F64(sample_rate)
  shrink = (-1.0 / (partial.decay * F64(sample_rate))).exp()
  (pull, drag) = (2.0 * shrink * angle.cos(), shrink * shrink)
  var before = 0.0, now = partial.loudness * shrink * angle.sin()
  for i in 1..min(wave.size, length_of(7.0 * partial.decay)) {
    wave[i] += now
    (before, now) = (now, pull * now - drag * before)
  }
}

// The echo of a click in a small hall, which is noise that grows quieter and duller.
pub fn room_echo(rate: F64, seed: Int) -> List<F32> {
  var generator = random.new(seed), smoothed = 0.0, echo = List<F32>()
  for i in 0..(2.0 * rate).to_int_clamped(1, 1 << 20) {
    seconds = F64(i) / rate
    smoothed += (2.0 * generator.float() - 1.0 - smoothed) * 0.5 * (-1.2 * seconds).exp()
    echo.push(F32(smoothed * (-2.8 * seconds).exp()))
  }

  echo
}
