import test_tabs { BrowserTab, css, open_tab, wait }
import ../audio/speaker { Speaker }
import ../helpers { Silence, berg, cards, deal, heard }

with test_tabs, Speaker = Silence {}

const reversed = "Reversed: F E♭ C♯ B A♭ E C A F♯ D B♭ G"

fn after(counts: [Int]) -> BrowserTab {
  tab = open_tab(berg)
  for count in counts { deal(tab, count) }
  tab
}

test "decks are offered from the ninth card, and follow the notes just heard" {
  tab = after([4, 4])
  expect tab.count(css(".offers button")) == 0
  deal(tab, 1)
  expect tab.is_visible("You just heard E A♭ B. Pick a deck that begins there.")
  expect tab.texts(css(".offers button:first-child .linked")) == ["A♭", "B"]
  deal(tab, 3)
  expect tab.is_visible("You just heard C♯ E♭ F. Pick a deck that begins there.")
  expect tab.texts(css(".offers strong"))
    == ["Shifted, up 10", "Flipped, up 10", "Reversed", "Flipped and reversed, up 4"]
  expect tab.texts(css(".offers .linked")) == ["F", "F", "F", "E♭", "C♯", "C♯", "E♭", "F"]
  expect tab.texts(css(".offers button:nth-child(2) .notes > span")).join(" ")
    == "F D B♭ F♯ E♭ C A♭ E C♯ B A G"
  deal(tab, 1)
  expect tab.count(css(".offers button")) == 0
}

test "the deck that's picked is the one that's laid out and heard" {
  tab = after([6, 6])
  tab.click(reversed)
  expect tab.texts(css(".offers [aria-pressed=true] strong")) == ["Reversed"]
  expect cards(tab) == "F E♭ C♯ B A♭ E C A F♯ D B♭ G"
  deal(tab, 2)
  expect heard().last() == "F4 E♭4"
  expect tab.texts(css(".bar-title")) == ["Original", "Reversed"]
}

fn pick(tab: BrowserTab, kind: Kind) { tab.click(css(".offers button:nth-child({Int(kind) + 1})")) }

// The title of any marked tile, and then what's said to be chosen.
fn picked(tab: BrowserTab) -> List<Text> {
  tab.texts(css(".offers [aria-pressed=true] strong")) + tab.texts(css(".chosen"))
}

fn heading(tab: BrowserTab) -> Text { tab.texts(css(".deck h2"))[0] }

test "a pick follows its tile to the end of the pass, and is good for one change of deck" {
  set_time_limit(120s)
  is_reloading = each(false, true)
  tab = after([6, 3])
  tab.set_frame_rate(2)
  pick(tab, :flipped)
  for shift in [4, 6, 8, 10] {
    if shift > 4 { deal(tab, 1) }
    if is_reloading {
      wait(500ms)
      tab.reload()
    }

    expect picked(tab) == ["Flipped, up {shift}", "Chosen: Flipped, up {shift}"]
    if shift == 8 { expect heading(tab) == "Pass 1 Original 11 of 12 dealt" }
  }

  expect heading(tab) == "Pass 2 Flipped, up 10 0 of 12 dealt"
  expect cards(tab) == "F D B♭ F♯ E♭ C A♭ E C♯ B A G"
  for count in [6, 3] { deal(tab, count) }
  expect tab.count(css(".offers button")) == 4 and picked(tab) == []
  deal(tab, 3)
  expect heading(tab) == "Pass 3 Flipped, up 10 0 of 12 dealt" and picked(tab) == []
}

test "a pick can be taken back" {
  tab = after([6, 6])
  tab.click(reversed)
  tab.click("Keep the same deck")
  expect cards(tab) == "G B♭ D F♯ A C E A♭ B C♯ E♭ F"
  expect not tab.is_visible("Keep the same deck")
}

test "the dial lights the notes that were heard, and joins them in order" {
  tab = after([3])
  expect tab.texts(css(".pip.main-hand")) == ["D", "G", "B♭"]
  expect tab.name_of(css(".dial")) == "Still to be heard: C C♯ E♭ E F F♯ A♭ A B"

  // G is at seven o'clock, B♭ at ten and D at two.
  expect tab.attribute(css(".trail"), "points") == "-20.5,35.5 -35.5,-20.5 35.5,-20.5"
}

test "an offer's figure starts on its first note, and is the one on the dial once it's picked" {
  tab = after([6, 6])
  tab.click(reversed)
  figure = tab.attribute(css(".offers [aria-pressed=true] polyline"), "points") else ""

  // F is at five o'clock.
  expect figure.starts_with("20.5,35.5 ")
  expect tab.attribute(css(".ahead"), "points") == figure
}

test "each of the four tiles lays out the deck that it shows" {
  tab = after([6, 6])
  for position in 1..=4 {
    tile = ".offers button:nth-child({position})"
    shown = tab.texts(css("{tile} .notes > span")).join(" ")
    tab.click(css(tile))
    expect cards(tab) == shown and tab.attribute(css(tile), "aria-pressed") == "true"
  }
}
