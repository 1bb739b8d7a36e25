import test_tabs { css, open_tab }
import ../audio/speaker { Speaker }
import ../helpers { Silence, berg, deal }

with test_tabs, Speaker = Silence {}

test "the dial lights the notes that were heard, and joins them in order" {
  tab = open_tab(berg)
  deal(tab, 3)
  expect tab.texts(css(".pip.main-hand")) == ["D", "G", "B♭"]
  expect tab.name_of(css(".dial")) == "Still to be heard: C C♯ E♭ E F F♯ A♭ A B"

  // G is at seven o'clock, B♭ at ten and D at two.
  expect tab.attribute(css(".trail"), "points") == "-20.5,35.5 -35.5,-20.5 35.5,-20.5"
}

test "an offer's figure starts on its first note, and is the one on the dial once it's picked" {
  tab = open_tab(berg)
  for _ in 0..2 { deal(tab, 6) }
  tab.click("Reversed: F E♭ C♯ B A♭ E C A F♯ D B♭ G")
  figure = tab.attribute(css(".offers [aria-pressed=true] polyline"), "points") else ""

  // F is at five o'clock.
  expect figure.starts_with("20.5,35.5 ")
  expect tab.attribute(css(".ahead"), "points") == figure
}
