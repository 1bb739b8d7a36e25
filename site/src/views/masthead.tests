import test_tabs { open_tab, wait }
import ../audio/speaker { Speaker }
import ../helpers { Silence, berg, deal, heard }

with test_tabs, Speaker = Silence {}

test "spread chords are stacked upward, and stay on after a shuffle" {
  tab = open_tab(berg)
  tab.click("Spread chords")
  deal(tab, 4, octave: 3)
  expect heard() == ["G3 B♭3 D4 F♯4"]
  tab.click("Shuffle")
  expect tab.is_checked("Spread chords")
}

test "what was played can be saved as a MIDI file" {
  tab = open_tab(berg)
  expect tab.is_disabled("Save as MIDI")
  deal(tab, 1, octave: 5)
  tab.click("Save as MIDI")
  file = tab.downloads()[0]
  expect file.name == "twelve-card-piano.mid"

  // After the headers, G5 is struck at once.
  expect file.body.starts_with("MThd") and file.body[22..26] == [0, 0x90, 79, 80]
}

test "a note that's still held is saved with the length that it has had" {
  tab = open_tab(berg)
  tab.key_down("h")
  wait(1s)
  tab.click("Save as MIDI")

  // A second takes two bytes, and 7 × 128 is the last multiple before 1,000.
  expect tab.downloads()[0].body[22..27] == [0, 0x90, 67, 80, 0x87]
}

test "a spread chord goes back to its own octave at the top of the piano" {
  tab = open_tab(berg)
  tab.click("Spread chords")
  for octave in [5, 6] { deal(tab, 6, octave: octave) }
  expect heard() == ["G5 B♭5 D6 F♯6 A6 C5", "E6 A♭6 B6 C♯6 E♭6 F6"]
}
