import test_tabs { css, open_tab }
import ./audio/speaker { Speaker }
import ./helpers { Silence, berg, cards, heard, open, play, schoenberg }

with test_tabs, Speaker = Silence {}

test "a held key sounds once, until it's let go" {
  tab = open_tab(berg)
  tab.key_down("h")
  tab.key_repeat("h")
  expect heard() == ["G4"] and tab.count(css(".down")) == 1
  tab.key_up("h")
  expect tab.count(css(".down")) == 0
}

test "the arrows go through the offers, and do nothing before there are any" {
  tab = open_tab(berg)
  play(tab, "right p p")
  expect cards(tab).starts_with("G B♭ D")
  tab.press("left")
  expect tab.is_visible("Chosen: Flipped and reversed, up 4")
  play(tab, "right right")
  expect tab.is_visible("Chosen: Flipped, up 10")
}

test "Shift+P goes through the partners, which the left half of the keyboard plays" {
  tab = open_tab(schoenberg)
  play(tab, "shift+p shift+p s h")
  expect heard() == ["E3 D3", "B♭4"]
  tab.press("shift+p")
  expect tab.is_visible("Leaves after this pass.")
}

test "Shift+L listens, and Shift+S shuffles" {
  tab = open_tab(berg)
  tab.press("shift+l")
  expect not tab.is_visible("Stop")
  tab.press("h")
  tab.press("shift+l")
  expect tab.is_visible("Stop") and heard() == ["G4", "G4"]
  tab.press("shift+s")
  expect tab.is_visible("Started a new piece.")
}

test "a key stays down behind a dialog that a button opens, until it's let go" {
  tab = open(berg)
  tab.key_down("h")
  tab.click(each("How to play", "Arrange"))
  expect tab.count(css("dialog")) == 1 and tab.count(css(".down")) == 1
  tab.key_up("h")
  expect tab.count(css("dialog")) == 1 and tab.count(css(".down")) == 0
}

test "the ? key lets go of a held key at once" {
  tab = open(berg)
  tab.key_down("h")
  tab.press("?")
  expect tab.count(css("dialog")) == 1 and tab.count(css(".down")) == 0
}
