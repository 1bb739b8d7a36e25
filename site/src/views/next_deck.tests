import test_tabs { BrowserTab, css, open_tab, wait }
import ../audio/speaker { Speaker }
import ../helpers {
  Silence, berg, berg_cards, cards, deal, headings, heard, marked, old_pick, old_piece, open, play,
}

with test_tabs, Speaker = Silence {}

const reversed = "Reversed: F E♭ C♯ B A♭ E C A F♯ D B♭ G"

fn after(counts: [Int]) -> BrowserTab {
  tab = open_tab(berg)
  for count in counts { deal(tab, count) }
  tab
}

test "decks are offered from the ninth card, and follow the notes just heard" {
  tab = after([4, 4])
  expect tab.count(css(".offers button")) == 0
  deal(tab, 1)
  expect tab.is_visible("You just heard E A♭ B. Pick a deck that begins there.")
  expect tab.texts(css(".offers button:first-child .linked")) == ["A♭", "B"]
  deal(tab, 3)
  expect tab.is_visible("You just heard C♯ E♭ F. Pick a deck that begins there.")
  expect tab.texts(css(".offers strong"))
    == ["Shifted, up 10", "Flipped, up 10", "Reversed", "Flipped and reversed, up 4"]
  expect tab.texts(css(".offers .linked")) == ["F", "F", "F", "E♭", "C♯", "C♯", "E♭", "F"]
  expect tab.texts(css(".offers button:nth-child(2) .notes > span")).join(" ")
    == "F D B♭ F♯ E♭ C A♭ E C♯ B A G"
  deal(tab, 1)
  expect tab.count(css(".offers button")) == 0
}

test "the deck that's picked is the one that's laid out and heard" {
  tab = after([6, 6])
  tab.click(reversed)
  expect tab.texts(css(".offers [aria-pressed=true] strong")) == ["Reversed"]
  expect cards(tab) == "F E♭ C♯ B A♭ E C A F♯ D B♭ G"
  deal(tab, 2)
  expect heard().last() == "F4 E♭4"
  expect tab.texts(css(".bar-title")) == ["Original", "Reversed"]
}

fn pick(tab: BrowserTab, kind: Kind) { tab.click(css(".offers button:nth-child({Int(kind) + 1})")) }

test "a pick follows its tile to the end of the pass, and is good for one change of deck" {
  set_time_limit(120s)
  is_reloading = each(false, true)
  tab = after([6, 3])
  tab.set_frame_rate(2)
  pick(tab, :flipped)
  for shift in [4, 6, 8, 10] {
    if shift > 4 { deal(tab, 1) }
    if is_reloading {
      wait(500ms)
      tab.reload()
    }

    expect marked(tab) == ["Flipped, up {shift}", "Chosen: Flipped, up {shift}"]
    if shift == 8 { expect headings(tab)[0] == "Pass 1 Original 11 of 12 dealt" }
  }

  expect headings(tab)[0] == "Pass 2 Flipped, up 10 0 of 12 dealt"
  expect cards(tab) == "F D B♭ F♯ E♭ C A♭ E C♯ B A G"
  for count in [6, 3] { deal(tab, count) }
  expect tab.count(css(".offers button")) == 4 and marked(tab) == []
  deal(tab, 3)
  expect headings(tab)[0] == "Pass 3 Flipped, up 10 0 of 12 dealt" and marked(tab) == []
}

test "Listen and the MIDI file have the deck that an early pick led to" {
  tab = after([6, 3])
  pick(tab, :flipped)
  for count in [3, 3] { deal(tab, count) }
  played = heard()
  expect played[2..] == ["C♯4 E♭4 F4", "F4 D4 B♭4"]
  tab.click("Save as MIDI")
  file = tab.downloads()[0].body
  var struck = List<u8>()
  for at in 22..file.size - 2 {
    if file[at] == 0x90 and file[at + 2] == 80 { struck.push(file[at + 1]) }
  }

  expect struck == [67, 70, 62, 66, 69, 60, 64, 68, 71, 61, 63, 65, 65, 62, 70]
  tab.click("Listen")
  wait(1s)
  expect heard() == played + played
}

test "an arrow steps on from the marked tile, and an early pick can be taken back" {
  is_taken_back = each(false, true)
  tab = after([6, 3])
  pick(tab, :flipped)
  deal(tab, 1)
  tab.press("right")
  expect marked(tab) == ["Reversed, up 8", "Chosen: Reversed, up 8"]
  if is_taken_back { tab.click("Keep the same deck") }
  deal(tab, 2)
  expect (headings(tab)[0], cards(tab))
    == if is_taken_back {
      ("Pass 2 Original 0 of 12 dealt", berg_cards)
    } else {
      ("Pass 2 Reversed 0 of 12 dealt", "F E♭ C♯ B A♭ E C A F♯ D B♭ G")
    }
}

test "a pick follows the second hand's cards too, when they end the pass" {
  tab = open_tab(berg)
  tab.click(css(".partners button", showing: "reversed"))
  deal(tab, 6)
  deal(tab, 6, hand: "Second")
  deal(tab, 3)
  pick(tab, :flipped)
  deal(tab, 3)
  deal(tab, 6, hand: "Second")
  expect heard().last() == "C4 A4 F♯4 D4 B♭4 G4"
  expect headings(tab)[0] == "Pass 2 Flipped, up 3 0 of 12 dealt"
  expect cards(tab) == "B♭ G E♭ B A♭ F C♯ A F♯ E D C"
  expect cards(tab, hand: "second") == "C D E F♯ A C♯ F A♭ B E♭ G B♭"
}

test "a tile that shows the deck in play is marked only if it's picked" {
  tab = open_tab(berg)
  play(tab, "shift+p ; ; ; ;")
  expect tab.texts(css(".offers strong"))[0] == "Original" and marked(tab) == []
  tab.press("right")
  expect marked(tab) == ["Original", "Chosen: Original"]
  tab.click("Keep the same deck")
  expect marked(tab) == []
}

test "an old link keeps its music, and can be played on from and shared" {
  tab = open(old_piece)
  expect headings(tab)[0] == "Pass 2 Flipped, up 4 3 of 12 dealt"
  tab.click("Listen")
  wait(5s)
  expect heard().join(" ").replace("4", "") == "G B♭ D F♯ A C E A♭ B C♯ E♭ F B A♭ E"
  deal(tab, 6)
  pick(tab, :flipped)
  deal(tab, 3)
  expect heard().last() == "F4 E♭4 C♯4"
  expect headings(tab)[0] == "Pass 3 Flipped, up 6 0 of 12 dealt" and cards(tab, ".next") == "C♯"
  wait(500ms)
  friend = open_tab(tab.address(), browser: "friend")
  deal(friend, 1)
  expect friend.texts(css(".bar-title")) == ["Original", "Flipped, up 4", "Flipped, up 6"]
}

test "an old link's pick stays the deck that it was, though its pass is unfinished" {
  tab = open_tab(old_pick)
  expect marked(tab) == ["Flipped, up 4", "Chosen: Flipped, up 4"]
  deal(tab, 1)
  wait(500ms)
  tab.reload()
  expect marked(tab) == ["Chosen: Flipped, up 4"]
  deal(tab, 2)
  expect headings(tab)[0] == "Pass 2 Flipped, up 4 0 of 12 dealt"
}

test "an old link's pick can be made again, or taken back" {
  (button, title) = each(
    (css(".offers button", showing: "Flipped, up 4"), "Flipped, up 10"),
    (css("button", text: "Keep the same deck"), "Original"),
  )
  tab = open_tab(old_pick)
  tab.click(button)
  deal(tab, 3)
  expect headings(tab)[0] == "Pass 2 {title} 0 of 12 dealt"
}

test "a pick can be taken back" {
  tab = after([6, 6])
  tab.click(reversed)
  tab.click("Keep the same deck")
  expect cards(tab) == berg_cards
  expect not tab.is_visible("Keep the same deck")
}

test "each of the four tiles lays out the deck that it shows" {
  tab = after([6, 6])
  for position in 1..=4 {
    tile = ".offers button:nth-child({position})"
    shown = tab.texts(css("{tile} .notes > span")).join(" ")
    tab.click(css(tile))
    expect cards(tab) == shown and tab.attribute(css(tile), "aria-pressed") == "true"
  }
}
