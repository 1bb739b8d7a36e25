import test_tabs { BrowserTab, css, open_tab, wait }
import ./helpers { Silence, berg, cards, deal, eight_taps, heard, open }

// `play` and `place` are playback.stet's own names, so those two helpers keep their prefix here.
with test_tabs, Speaker = Silence {}

// A note, a chord a second later, and after another second a note that's held for one more.
fn short_piece() -> BrowserTab {
  tab = open_tab(berg)
  deal(tab, 1)
  wait(1s)
  deal(tab, 2, octave: 2)
  wait(1s)
  tab.hover("Main hand: 1 card, octave 6")
  tab.pointer_down()
  wait(1100ms)
  tab.pointer_up()
  tab
}

test "there's nothing to listen to until a card has been dealt" {
  tab = open_tab(berg)
  expect tab.is_disabled("Listen")
  deal(tab, 1)
  expect tab.is_enabled("Listen")
}

test "a piece plays back in its own rhythm, with the cards following" {
  tab = short_piece()
  tab.click("Listen")
  wait(900ms)
  expect heard()[3..] == ["G4"] and cards(tab, ".dealt") == "G"
  wait(300ms)
  expect heard()[3..] == ["G4", "B♭2 D2"] and tab.is_visible("0:01 of 0:03")
  wait(4s)
  expect heard()[3..] == heard()[..3]
  expect tab.is_visible("Listen") and cards(tab, ".dealt") == "G B♭ D F♯"
}

test "stopping in the middle of a note damps it" {
  tab = short_piece()
  tab.click("Listen")
  wait(2500ms)
  expect tab.count(css(".down")) == 1 and Speaker.damp.calls.size == 5
  tab.click("Stop")
  expect tab.count(css(".down")) == 0 and Speaker.damp.calls.size == 6
}

test "a tap stops the playback, and goes on from the piece's end" {
  tab = short_piece()
  tab.click("Listen")
  wait(500ms)
  deal(tab, 1)
  wait(5s)
  expect heard()[3..] == ["G4", "A4"]
}

test "a shuffle stops the playback" {
  tab = short_piece()
  tab.click("Listen")
  tab.click("Shuffle")
  wait(5s)
  expect heard().size == 4 and tab.is_disabled("Listen")
}

test "a playback changes deck and takes a partner where the player did" {
  tab = open_tab(berg)
  for _ in 0..2 { deal(tab, 6) }
  tab.click(css(".offers button:nth-child(3)"))
  tab.click(css(".partners button", showing: "reversed"))
  deal(tab, 1)
  deal(tab, 1, hand: "Second")
  tab.click("Listen")
  wait(1s)
  expect heard()[6..] == ["F4", "G4"]
}

test "Show me plays a study on this deck, and leaves the piece untouched" {
  set_time_limit(120s)
  tab = open(berg)
  tab.click("Show me")
  wait(1s)
  expect heard() == ["G4", "B♭4", "D5"]
  wait(14s)
  expect tab.count(css(".pad")) == 2
  wait(15s)
  expect heard().join(" ").split(' ').list().size == 72
  expect tab.is_visible("Show me") and tab.is_disabled("Listen") and tab.address() == berg
}

test "no deck can be picked during a playback, whose offers aren't the piece's own" {
  tab = short_piece()
  expect tab.attribute(css(".choices"), "inert") is none
  tab.click("Listen")
  expect tab.attribute(css(".choices"), "inert") is not none
  tab.press("shift+p")
  tab.click("Stop")
  expect tab.count(css(".pad")) == 1
}

test "stopping damps every key that the playback is holding" {
  tab = open_tab(berg)
  for key in ["h", "u", "z"] { tab.key_down(key) }
  wait(1s)
  tab.click("Listen")
  wait(500ms)
  expect tab.count(css(".down")) == 3
  tab.click("Stop")
  expect Speaker.damp.calls[3..].map(call => call.args.key.octave).sorted() == [2, 4, 5]
}

test "a friend with the link hears just what was played, through every kind of move" {
  set_time_limit(120s)
  tab = open(berg)
  helpers.play(tab, "h p c right right m shift+p g k")
  tab.click("Spread chords")
  helpers.play(tab, "o p s left b shift+p 9 h")
  wait(1s)
  played = heard()
  expect played.size == 12
  friend = open_tab(tab.address(), browser: "friend")
  friend.click("Play it")
  wait(2s)
  expect heard() == played + played
}

test "every way of taking the piece gives a chord that's still held its length" {
  button = each("Listen", "Copy link", "Save as MIDI")
  tab = open(berg)
  tab.key_down("z")
  wait(1s)
  tab.key_down("k")
  wait(2s)
  tab.click(button)
  if tab.downloads().first() is some(file) {
    // The first note ends 2,000 milliseconds after the chord's last begins.
    expect file.body[39..43] == [0x8f, 0x50, 0x80, 43]
  } else {
    if tab.copied() is some(copied) {
      tab.visit("/")
      tab.visit("/#{copied.cut('#').1 else ""}")
      tab.click("Play it")
    }

    expect tab.is_visible("0:00 of 0:03")
  }
}

const low_chord = "F2 D2 B♭2 F♯2 E♭2 C2"

test "at an earlier place, Listen begins at once with the next tap, and comes back there" {
  tab = open(eight_taps)
  helpers.play(tab, "[ [")
  tab.click("Listen")
  expect heard() == [low_chord] and tab.is_visible("0:03 of 0:07") and tab.is_disabled("End here")
  for tap in 5..=8 {
    wait(if tap == 5 { 990ms } else { 980ms })
    expect heard().size == tap - 4
    wait(20ms)
    expect heard().size == tap - 3 and helpers.place(tab) == "Tap {tap} of 8"
  }

  wait(2s)
  expect heard()[1..] == ["A♭5", "E5 C♯5", "B4 A4 G4", "B5"]
  expect tab.is_visible("Listen")
    and helpers.place(tab) == "Tap 3 of 8"
    and tab.address() == eight_taps
}

test "a chord that's held at the place isn't struck, and Stop comes back there" {
  tab = open(eight_taps)
  helpers.play(tab, "[ [ shift+backspace shift+l")
  expect heard() == ["A♭5"]
  wait(1500ms)
  tab.click("Stop")
  expect heard() == ["A♭5", "E5 C♯5"] and helpers.place(tab) == "Tap 4 of 8"
}

test "a step stops Listen, and counts from the last tap heard" {
  (key, tap, next) =
    each(("backspace", 4, "A♭"), ("shift+backspace", 6, "B"), ("[", 3, "F"), ("]", 7, "B"))
  tab = open(eight_taps)
  helpers.play(tab, "shift+l")
  expect heard() == ["G4 B♭4 D4 F♯4 A4 C4"]
  wait(4500ms)
  tab.press(key)
  wait(5s)
  expect helpers.place(tab) == "Tap {tap} of 8"
    and cards(tab, ".next") == next
    and heard().size == 5
}

test "a tap stops Listen and deals at the place, where what was tried is forgotten" {
  tab = open(eight_taps)
  helpers.play(tab, "[ [ right shift+l")
  wait(2500ms)
  tab.press("k")
  wait(5s)
  expect heard() == [low_chord, "A♭5", "E5 C♯5", "F4 D4 B♭4"] and helpers.place(tab) == "Tap 4 of 4"
}

test "a step stops Show me, whose taps aren't places in the piece" {
  tab = open_tab(berg)
  tab.click("Show me")
  wait(1s)
  expect helpers.place(tab) == "Tap 0 of 0"
  tab.click("Back a tap")
  expect tab.is_visible("Show me") and helpers.place(tab) == "Tap 0 of 0"
}
