import test_tabs { css, open_tab }
import ./helpers { Silence, cards, deal, heard }

with test_tabs, Speaker = Silence {}

test "the page opens on twelve different cards, and taps deal them from the left" {
  tab = open_tab("/")
  names = tab.texts(css(".deck li"))
  expect Set.of(names).size == 12 and cards(tab, ".dealt") == ""
  deal(tab, 1)
  deal(tab, 3)
  expect cards(tab, ".dealt") == names[..4].join(" ")
  expect cards(tab, ".next") == names[4]
  expect tab.texts(css(".deck h2")) == ["Pass 1 Original 4 of 12 dealt"]
}

test "the same deck is laid out again after its twelfth card" {
  tab = open_tab("/")
  before = cards(tab)
  deal(tab, 4)
  deal(tab, 6)
  deal(tab, 6)
  expect cards(tab) == before
  expect tab.texts(css(".deck h2")) == ["Pass 2 Original 0 of 12 dealt"]
}

test "pointing at a key raises the cards that it would deal" {
  tab = open_tab("/")
  deal(tab, 2)
  tab.hover("Main hand: 3 cards, octave 5")
  expect cards(tab, ".aimed") == tab.texts(css(".deck li"))[2..5].join(" ")
  tab.hover(css("h1"))
  expect cards(tab, ".aimed") == ""
}

test "each card marks its own key on a little keyboard" {
  tab = open_tab("/#0123456789ab")
  lefts = List.filled_by(
    12,
    i => tab.attribute(css(".deck li:nth-child({i + 1}) .marked"), "x")?.to_float() else -1.0,
  )
  expect lefts.map(left => left.to_fixed(2)).join(" ")
    == "0.00 0.65 1.00 1.65 2.00 3.00 3.65 4.00 4.65 5.00 5.65 6.00"
}

test "tapping any card deals the next one" {
  tab = open_tab("/")
  tab.click(css(".deck li:nth-child(9)"))
  expect cards(tab, ".dealt") == cards(tab, ":first-child")
  expect tab.count(css(".down")) == 0
}

test "a key can be pressed without a pointer, and comes up by itself" {
  tab = open_tab("/")
  tab.press_in("Main hand: 1 card, octave 4", "enter")
  expect tab.count(css(".dealt")) == 1 and tab.count(css(".down")) == 1
  test_tabs.wait(400ms)
  expect tab.count(css(".down")) == 0
}

test "the dealt cards are sounded in the octave that was pressed" {
  tab = open_tab("/")
  names = tab.texts(css(".deck li"))
  deal(tab, 1, octave: 6)
  deal(tab, 2, octave: 2)
  expect heard() == ["{names[0]}6", "{names[1]}2 {names[2]}2"]
  expect Speaker.damp.calls.size == 2
}

test "nothing is cut off, and the keys stay put as a partner joins and offers come" {
  set_time_limit(120s)
  (width, height) = each((360, 740), (820, 1100), (1024, 768), (1366, 650))
  tab = open_tab("/#ba2376845019")
  tab.resize(width, height)
  before = tab.bounding_box(css(".stage"))
  tab.press("shift+p")
  for key in ["p", "p", "p", "p", "left"] { tab.press(key) }
  expect tab.count(css(".pad")) == 2 and tab.count(css(".chosen")) == 1
  expect tab.bounding_box(css(".stage")) == before
  expect not tab.overflows_horizontally(css("html, .tile, .pad, .deck h2"))
}

test "random use never breaks the page" {
  set_time_limit(120s)
  tab = open_tab("/")
  tab.set_frame_rate(5)
  tab.run_random_steps(60)
}
