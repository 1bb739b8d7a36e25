// How much of one frequency there is in the first half second.
fn strength(wave: [F32], frequency: F64) -> F64 {
  var across = 0.0, up = 0.0
  for i in 0..sample_rate / 2 {
    angle = (tau * frequency * F64(i) / F64(sample_rate)).floor_mod(tau)
    across += F64(wave[i]) * angle.cos()
    up += F64(wave[i]) * angle.sin()
  }

  across.hypot(up)
}

test "a note sounds its own frequency, and not the semitone on either side" {
  (pitch, hertz) = each((36, 65.41), (60, 261.63), (69, 440.0), (95, 1975.53))
  wave = samples(pitch)
  expect strength(wave, hertz) > 8.0 * strength(wave, hertz * 1.0595)
  expect strength(wave, hertz) > 8.0 * strength(wave, hertz / 1.0595)
  expect strength(wave, hertz) > strength(wave, hertz * 2.0)
}

test "a note starts and ends in silence, and never clips" {
  wave = samples(each(36, 66, 95))
  expect wave[0] == 0.0 and wave[wave.size - 1] == 0.0
  expect wave.all(sample => sample.abs() <= 1.0) and wave.any(sample => sample > 0.5)
}
