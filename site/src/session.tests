import random
import test_tabs { css, wait }
import ./audio/speaker { Speaker }
import ./helpers {
  Silence, berg, cards, deal, eight_taps, headings, heard, midi_file, old_piece, open, place, play,
  saved, step_back,
}

with test_tabs, Speaker = Silence {}

const first_three: List<Text> = [
  "G4 B♭4 D4 F♯4 A4 C4 0-400",
  "E5 A♭5 B5 1000-1400",
  "C♯4 E♭4 F4 2000-2400",
]

test "stepping shows earlier places in silence, and leaves the piece as it was" {
  set_time_limit(120s)
  tab = open(eight_taps)
  file = midi_file(tab)
  expect place(tab) == "Tap 8 of 8"
  step_back(tab, 6)
  expect place(tab) == "Tap 2 of 8" and headings(tab) == ["Pass 1 Original 9 of 12 dealt"]
  expect tab.texts(css(".offers [aria-pressed=true] strong")) == ["Flipped, up 4"]
  expect tab.name_of(css(".dial")) == "Still to be heard: C♯ E♭ F"
  for (key, tap) in [
    ("]", 3), ("]", 7), ("]", 8), ("]", 8), ("[", 7), ("[", 3), ("[", 0), ("[", 0),
  ] {
    tab.press(key)
    wait(500ms)
    expect place(tab) == "Tap {tap} of 8" and tab.address() == eight_taps and midi_file(tab) == file
  }

  tab.click("Copy link")
  expect tab.copied()?.ends_with(eight_taps) == true and heard().is_empty()
  tab.reload()
  expect place(tab) == "Tap 8 of 8"
}

test "each button steps as its key does, until it's at an end" {
  tab = open(eight_taps)
  expect tab.attribute("Forward a tap", "aria-disabled") == "true"
  for (button, tap) in [
    ("Back a tap", 7), ("Back a pass", 3), ("Forward a tap", 4), ("Forward a pass", 7),
  ] {
    tab.click(button)
    expect place(tab) == "Tap {tap} of 8" and tab.count(css(".down")) == 0
  }
}

test "moving lets go of a held key" {
  tab = open(berg)
  tab.key_down("h")
  wait(1s)
  step_back(tab, 1)
  expect place(tab) == "Tap 0 of 1" and Speaker.damp.calls.size == 1
  wait(1s)
  tab.key_up("h")
  expect place(tab) == "Tap 0 of 1" and saved(tab) == ["G4 0-1000"]
}

test "a tap at an earlier place falls when the one that it replaces did, and drops the rest" {
  set_time_limit(120s)
  tab = open(eight_taps)
  step_back(tab, 4)
  wait(5s)
  tab.press("p")
  wanted = first_three + ["F2 D2 B♭2 F♯2 E♭2 C2 3000-4000", "A♭5 E5 C♯5 B5 A5 G5 4000-4000"]
  expect heard() == ["A♭5 E5 C♯5 B5 A5 G5"]
  for _ in 0..2 {
    expect place(tab) == "Tap 5 of 5" and saved(tab) == wanted
    expect headings(tab) == ["Pass 3 Flipped, up 10 0 of 12 dealt"]
    tab.reload()
  }
}

test "a pick that's tried is forgotten by a move, and kept by a tap" {
  set_time_limit(120s)
  tab = open(eight_taps)
  play(tab, "[ [")
  reversed = "Reversed: F E♭ C♯ B A♭ E C A F♯ D B♭ G"
  tab.click(reversed)
  wait(1s)
  expect headings(tab) == ["Pass 2 Reversed 0 of 12 dealt"] and tab.address() == eight_taps
  expect cards(tab) == "F E♭ C♯ B A♭ E C A F♯ D B♭ G" and place(tab) == "Tap 3 of 8"
  play(tab, "shift+backspace backspace")
  expect headings(tab) == ["Pass 2 Flipped, up 10 0 of 12 dealt"]
  tab.click(reversed)
  tab.press("k")
  expect saved(tab) == first_three + ["F4 E♭4 C♯4 3000-3000"]
}

test "the keyboard's choices and Spread chords go by the place too" {
  set_time_limit(120s)
  tab = open(eight_taps)
  tab.click("Spread chords")
  play(tab, "shift+p [ [")
  expect not tab.is_checked("Spread chords") and tab.count(css(".pad")) == 1
  play(tab, "right shift+p")
  tab.click("Spread chords")
  expect headings(tab) == ["Pass 2 Reversed 0 of 12 dealt", "Partner Original 0 of 12 dealt"]
  expect tab.is_checked("Spread chords")
  tab.press("d")
  expect saved(tab) == first_three + ["G3 B♭3 D4 3000-3000"]
}

test "going back brings back a partner that had left" {
  set_time_limit(120s)
  tab = open(berg)
  play(tab, "shift+p ; f s")
  tab.click("Play alone")
  play(tab, "; g h")
  expect headings(tab) == ["Pass 2 Original 1 of 12 dealt"]
  step_back(tab, 4)
  expect headings(tab) == ["Pass 1 Original 6 of 12 dealt", "Partner Reversed 4 of 12 dealt"]
  expect tab.texts(css(".partners [aria-pressed=true] strong")) == ["Main deck, reversed"]
  deal(tab, 3)
  expect heard().last() == "A♭4 E4"
  play(tab, "; g")
  expect headings(tab) == ["Pass 2 Original 0 of 12 dealt", "Partner Reversed 0 of 12 dealt"]
}

test "an old link's pick stays pinned when the taps after it are played again" {
  tab = open(old_piece)
  play(tab, "backspace backspace h h h")
  wait(500ms)
  for _ in 0..2 {
    expect place(tab) == "Tap 5 of 5" and headings(tab) == ["Pass 2 Flipped, up 4 0 of 12 dealt"]
    tab.reload()
  }
}

test "no mix of steps, listening and tried choices changes the piece" {
  set_time_limit(120s)
  var generator = random.new(each(1, 2))
  keys = "backspace backspace shift+backspace [ ] shift+l right shift+p up down".words().list()
  tab = open(eight_taps)
  file = midi_file(tab)
  for _ in 0..40 {
    key = keys[generator.below(keys.size)]

    // At the end, a choice is made and not just tried.
    if key is "right" | "shift+p" | "up" | "down" and place(tab) == "Tap 8 of 8" { continue }
    tab.press(key)
    wait(Duration.from_ms(generator.below(1200)))
    expect tab.address() == eight_taps
  }

  expect midi_file(tab) == file and not heard().is_empty()
}
