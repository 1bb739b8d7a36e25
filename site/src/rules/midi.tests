import codec
import ./examples { berg, berg_link, eight_taps, piece_in }
import ./piece { Key, Step, Wait }

fn piece_of(steps: [Step]) -> Piece {
  var piece = Piece(berg())
  for step in steps { piece.apply(step) }
  piece
}

test "lengths are written as in the MIDI standard's examples" {
  expect [0, 0x7f, 0x80, 0x3fff, 0x4000].map(n => codec.hex(variable_length(n)))
    == ["00", "7f", "8100", "ff7f", "818000"]
}

test "a note from each hand gives the file that was worked out by hand" {
  main = Key { hand: :main, count: 1, octave: 4 }
  second = Key { hand: :second, count: 1, octave: 2 }
  steps = [
    Step { move: :invite(:reversed) },
    Step { move: :press(main) },
    Step { wait: 100, move: :press(second) },
    Step { wait: 200, move: :lift(main) },
    Step { wait: 1, move: :lift(second) },
  ]

  header = "4d546864 00000006 0000 0001 01f4 4d54726b 00000015"
  track = "00 904350 64 912950 8148 804300 01 812900 00ff2f00"
  expect codec.hex(write(piece_of(steps))) == "{header}{track}".replace(" ", "")
}

test "a pitch that's still held is ended before it's struck again" {
  held = Key { hand: :main, count: 1, octave: 4 }
  high = Key { hand: :main, count: 6, octave: 6 }
  steps = [held, high, high].map(key => Step { move: :press(key) }) + [
    Step { wait: 9, move: :press(Key { ..held, count: 2 }) },
    Step { wait: 5, move: :lift(held) },
  ]
  expect tones(piece_of(steps)).filter(tone => tone.pitch == 67).map(tone => (tone.start, tone.end))
    == [(0, 9), (9, 14)]
}

// Plays a file as a synthesizer would. It fails on a note that's struck while it's still sounding,
// that's ended without having been struck, or that never ends.
fn played_back(file: [u8]) -> List<Tone> {
  track = file[22..file.size - 4]
  expect file.be32(18) == u32(track.size + 4) and file.ends_with([0, 0xff, 0x2f, 0])

  var found = List<Tone>(), sounding = Map<(u8, u8), Int>(), at = 0, time = 0
  while at < track.size {
    var wait = 0
    loop {
      wait = wait * 128 + Int(track[at] % 128)
      at += 1
      if track[at - 1] < 128 { break }
    }

    time += wait
    (status, channel, number) = (track[at] / 16, track[at] % 16, track[at + 1])
    expect status == if sounding.has((channel, number)) { 8 } else { 9 }
    if sounding.swap_remove((channel, number)) is some(i) {
      found[i].end = time
    } else {
      expect track[at + 2] > 0
      sounding[(channel, number)] = found.size
      found.push(Tone { hand: Hand.all[Int(channel)], pitch: Int(number), start: time, end: time })
    }

    at += 3
  }

  expect sounding.is_empty()
  found
}

// With few keys, they often meet on one pitch.
data Touch { hand: Hand, is_handful: Bool, is_press: Bool, wait: Wait }

test "a file strikes every note, and sounds a pitch just while a key holds it" (
  touches: List<Touch>,
) {
  var piece = piece_of([Step { move: :invite(:reversed) }])
  for touch in touches + touches + touches {
    key = Key { hand: touch.hand, count: if touch.is_handful { 6 } else { 2 }, octave: 4 }
    piece.apply(Step {
      wait: touch.wait,
      move: if touch.is_press { :press(key) } else { :lift(key) },
    })
  }

  var held = List<Tone>()
  for chord in piece.chords {
    for pitch in chord.pitches {
      end = chord.end else piece.time
      held.push(Tone { hand: chord.handful.hand, pitch, start: chord.start, end })
    }
  }

  played = played_back(write(piece))
  expect played.map(it => Tone { ..it, end: 0 }) == held.map(it => Tone { ..it, end: 0 })

  // Nothing begins or ends between these times.
  for tone in held + played {
    for time in [tone.start, tone.end] {
      expect is_on(played, tone, time) == is_on(held, tone, time)
    }
  }
}

fn is_on(all: [Tone], like: Tone, time: Int) -> Bool {
  all.any(it => it.hand == like.hand and it.pitch == like.pitch and it.start <= time < it.end)
}

fn tones_of_f(text: Str) -> List<(Int, Int)> {
  piece = piece_in(text)
  played_back(write(piece)).filter(tone => tone.pitch == 65).map(tone => (tone.start, tone.end))
}

test "a held F lasts through a short tap of the same F, and a long tap outlasts it" {
  chord = "{berg_link}NgAANwGQGAJYGQGQGAJYhgAABAPo"
  expect tones_of_f("{chord}BQBkGQds") == [(2000, 3000), (3000, 5000)]
  expect tones_of_f("{chord}GQfQBQPo") == [(2000, 3000), (3000, 6000)]
}

test "a piece that strikes no held pitch again has the file that it always had" {
  file: List<Text> = [
    "4d546864000000060000000101f44d54726b000000da009043500090465000903e5000904250009045500090",
    "3c5083108043000080460000803e00008042000080450000803c008458904c5000905050009053508310804c",
    "0000805000008053008458903d5000903f50009041508310803d0000803f0000804100845890295000902650",
    "00902e5000902a500090275000902450876890505083108050008458904c50009049508310804c0000804900",
    "648029000080260000802e0000802a0000802700008024008374904750009045500090435083108047000080",
    "4500008043008458905350831080530000ff2f00",
  ]
  expect codec.hex(write(eight_taps())) == file.join("")
}

test "neither hand's note ends or lengthens the other's of the same pitch" {
  piece = piece_in("{berg_link}fwAANgAAcgPocwBkcgOEcwBkNwds")
  expect played_back(write(piece)).filter(tone => tone.pitch == 67) == [
    Tone { hand: :main, pitch: 67, start: 0, end: 4000 },
    Tone { hand: :second, pitch: 67, start: 2000, end: 2100 },
  ]
}
