import test_tabs { css, open_tab }
import ../audio/speaker { Speaker }
import ../helpers { Silence, berg, cards, deal, heard, open }

with test_tabs, Speaker = Silence {}

test "pointing at a key raises the cards that it would deal" {
  tab = open_tab("/")
  deal(tab, 2)
  tab.hover("Main hand: 3 cards, octave 5")
  expect cards(tab, ".aimed") == tab.texts(css(".deck li"))[2..5].join(" ")
  tab.hover(css("h1"))
  expect cards(tab, ".aimed") == ""
}

test "each card marks its own key on a little keyboard" {
  tab = open_tab("/#0123456789ab")
  lefts = List.filled_by(
    12,
    i => tab.attribute(css(".deck li:nth-child({i + 1}) .marked"), "x")?.to_float() else -1.0,
  )
  expect lefts.map(left => left.to_fixed(2)).join(" ")
    == "0.00 0.65 1.00 1.65 2.00 3.00 3.65 4.00 4.65 5.00 5.65 6.00"
}

test "tapping any card deals the next one" {
  tab = open_tab("/")
  tab.click(css(".deck li:nth-child(9)"))
  expect cards(tab, ".dealt") == cards(tab, ":first-child")
  expect tab.count(css(".down")) == 0
}

test "a mouse that's dragged from a card onto the keys holds its note, and aims at nothing" {
  tab = open(berg)
  key = tab.bounding_box("Main hand: 3 cards, octave 5")
  tab.hover(css(".deck li:first-child"))
  tab.pointer_down()
  tab.point_at(css("html"), key.x + 10.0, key.y + 10.0)
  expect heard() == ["G4"] and tab.count(css(".down")) == 1 and cards(tab, ".aimed") == ""
  tab.pointer_up()
  tab.point_at(css("html"), key.x + 12.0, key.y + 10.0)
  expect tab.count(css(".down")) == 0 and cards(tab, ".aimed") == "B♭ D F♯"
}
