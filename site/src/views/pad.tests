import test_tabs { css, open_tab, wait }
import ../audio/speaker { Speaker }
import ../helpers { Silence, deal, heard }

with test_tabs, Speaker = Silence {}

test "a key can be pressed without a pointer, and comes up by itself" {
  tab = open_tab("/")
  tab.press_in("Main hand: 1 card, octave 4", "enter")
  expect tab.count(css(".dealt")) == 1 and tab.count(css(".down")) == 1
  wait(400ms)
  expect tab.count(css(".down")) == 0
}

test "the dealt cards are sounded in the octave that was pressed" {
  tab = open_tab("/")
  names = tab.texts(css(".deck li"))
  deal(tab, 1, octave: 6)
  deal(tab, 2, octave: 2)
  expect heard() == ["{names[0]}6", "{names[1]}2 {names[2]}2"]
  expect Speaker.damp.calls.size == 2
}
