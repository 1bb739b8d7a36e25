import test_tabs { css, open_tab }
import ../audio/speaker { Speaker }
import ../helpers { Silence, cards, deal }

with test_tabs, Speaker = Silence {}

test "pointing at a key raises the cards that it would deal" {
  tab = open_tab("/")
  deal(tab, 2)
  tab.hover("Main hand: 3 cards, octave 5")
  expect cards(tab, ".aimed") == tab.texts(css(".deck li"))[2..5].join(" ")
  tab.hover(css("h1"))
  expect cards(tab, ".aimed") == ""
}

test "each card marks its own key on a little keyboard" {
  tab = open_tab("/#0123456789ab")
  lefts = List.filled_by(
    12,
    i => tab.attribute(css(".deck li:nth-child({i + 1}) .marked"), "x")?.to_float() else -1.0,
  )
  expect lefts.map(left => left.to_fixed(2)).join(" ")
    == "0.00 0.65 1.00 1.65 2.00 3.00 3.65 4.00 4.65 5.00 5.65 6.00"
}

test "tapping any card deals the next one" {
  tab = open_tab("/")
  tab.click(css(".deck li:nth-child(9)"))
  expect cards(tab, ".dealt") == cards(tab, ":first-child")
  expect tab.count(css(".down")) == 0
}
