import test_tabs { css, open_tab }
import ./audio/speaker { Speaker }
import ./helpers { Silence, berg, cards, deal, heard, play, schoenberg }

with test_tabs, Speaker = Silence {}

const single = "Main hand: 1 card, octave 4"

test "two fingers hold two chords, and an interruption lets go of both" {
  tab = open_tab("/")
  tab.finger_down(single, 10.0, 10.0)
  tab.finger_down("Main hand: 3 cards, octave 2", 10.0, 10.0, finger: 2)
  expect tab.count(css(".chord.held")) == 2
  tab.cancel_touch()
  expect tab.count(css(".chord.held")) == 0 and Speaker.damp.calls.size == 2
}

test "a key under two fingers stays down until both are lifted" {
  tab = open_tab("/")
  tab.finger_down(single, 10.0, 10.0)
  tab.finger_down(single, 30.0, 30.0, finger: 2)
  tab.finger_up()
  expect heard().size == 2 and tab.count(css(".down")) == 1
  tab.finger_up(finger: 2)
  expect tab.count(css(".down")) == 0
}

test "a mouse that's let go beside the page lifts its key, though that key's pad has gone" {
  tab = open_tab(berg)
  tab.resize(1800, 900)
  play(tab, "shift+p ; ; ;")
  tab.click("Play alone")
  tab.hover("Second hand: 6 cards, octave 3")
  tab.pointer_down()
  expect tab.count(css(".pad")) == 1 and tab.count(css(".chord.held")) == 1
  tab.point_at(css("html"), 20.0, 400.0)
  tab.pointer_up()
  expect tab.count(css(".chord.held")) == 0
}

test "a held key is let go when the tab is left" {
  tab = open_tab(berg)
  tab.key_down("h")
  tab.hide()
  tab.show()
  expect tab.count(css(".down")) == 0 and Speaker.damp.calls.size == 1
}

test "a held key is damped when a link replaces the piece" {
  tab = open_tab(berg)
  tab.key_down("h")
  tab.visit(schoenberg)
  expect Speaker.damp.calls.size == 1
  tab.key_up("h")
  expect Speaker.damp.calls.size == 1 and cards(tab).starts_with("B♭ F C")
}

test "a key is let go even if its pad leaves while it's held" {
  tab = open_tab(schoenberg)
  tab.click("Flipped partner: E♭ A♭ C♯ D E G")
  for _ in 0..3 { deal(tab, 6) }
  tab.click("Play alone")
  tab.finger_down("Second hand: 6 cards, octave 3", 10.0, 10.0)
  expect tab.count(css(".pad")) == 1 and tab.count(css(".chord.held")) == 1
  tab.finger_up()
  expect tab.count(css(".chord.held")) == 0
}
