import test_tabs { css, open_tab, wait }
import ../audio/speaker { Speaker }
import ../helpers { Silence, berg, berg_cards, cards, open }

with test_tabs, Speaker = Silence {}

test "the cards can be dragged into another order" {
  tab = open_tab(berg)
  tab.click("Arrange")
  tab.drag(css(".order .note-card", text: "G"), css(".order .note-card", text: "D"))
  wait(1s)
  shown = tab.texts(css(".order .note-card")).join(" ")
  tab.click("Start with this deck")
  expect shown.starts_with("B♭") and cards(tab) == shown
}

test "a composer's row is only taken if the dialog isn't canceled" {
  tab = open_tab(berg)
  for ending in ["Cancel", "Start with this deck"] {
    expect cards(tab) == berg_cards
    tab.click("Arrange")
    tab.click(css(".famous button", showing: "Webern"))
    tab.click(ending)
  }

  expect cards(tab) == "B B♭ D E♭ G F♯ A♭ E F C C♯ A"
}

test "an arranged deck starts with one hand, and Undo brings back the partner" {
  tab = open(berg)
  tab.click("Reversed partner: F E♭ C♯ B A♭ E")
  tab.click("Arrange")
  tab.click(css(".famous button", showing: "Webern"))
  tab.click("Start with this deck")
  expect cards(tab) == "B B♭ D E♭ G F♯ A♭ E F C C♯ A"
  expect tab.count(css(".pad")) == 1 and tab.count(css(".partners button")) == 4
  tab.click("Undo")
  expect cards(tab) == berg_cards
  expect cards(tab, hand: "second") == "F E♭ C♯ B A♭ E C A F♯ D B♭ G"
}
