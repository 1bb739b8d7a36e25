import test_tabs { css, open_tab }
import ../audio/speaker { Speaker }
import ../helpers { Silence, berg, cards, place, play }

with test_tabs, Speaker = Silence {}

test "How to play explains revising and lists its keys, which don't step behind the dialog" {
  tab = open_tab(berg)
  play(tab, "h ? backspace [")
  for words in ["Play it again", "End here", "Back a tap", "Forward a pass"] {
    expect tab.has_text(css("dialog"), words)
  }

  tab.click("Close")
  expect place(tab) == "Tap 1 of 1"
}

test "How to play explains raising and lowering, whose keys move no deck behind a dialog" {
  tab = open_tab(berg)
  play(tab, "? up")
  for words in ["Raise or lower the deck", "Raise the deck", "Lower the deck"] {
    expect tab.has_text(css("dialog"), words)
  }

  tab.click("Close")
  tab.click("Arrange")
  tab.press("down")
  tab.click("Cancel")
  expect cards(tab).starts_with("G B♭ D")
  tab.click("Spread chords")
  tab.press("up")
  expect cards(tab).starts_with("A♭ B E♭")
}

test "How to play says when the commands on playing keys deal" {
  tab = open_tab(berg)
  tab.press("?")
  expect tab.has_text(css("dialog"), "Once you've dealt with Shift down, S, L, P and ? deal too")
}
