import test_tabs { BrowserTab, css, open_tab, wait }
import ../audio/speaker { Speaker }
import ../helpers { Silence, berg, deal, eight_taps, heard, is_inside, play }

with test_tabs, Speaker = Silence {}

fn middle_of_head(tab: BrowserTab, chord: Int) -> (F64, F64) {
  box = tab.bounding_boxes(css(".chord .head"))[chord]
  (box.x + box.width / 2.0, box.y + box.height / 2.0)
}

test "the roll shows each note that was heard, level with the key that played it" {
  tab = open_tab("/")
  expect tab.count(css(".welcome")) == 1
  for chord, octave in [6, 2, 4] {
    deal(tab, 1, octave: octave)
    key = tab.bounding_box("Main hand: 1 card, octave {octave}")
    expect key.y < middle_of_head(tab, chord).1 < key.y + key.height
    expect "{tab.texts(css(".chord text"))[chord]}{octave}" == heard()[chord]
  }

  expect tab.count(css(".welcome")) == 0
}

test "notes are spaced by their rhythm, but a long silence counts as two seconds" {
  tab = open_tab("/")
  deal(tab, 1)
  wait(1s)
  deal(tab, 1)
  wait(1m)
  deal(tab, 1)
  expect (middle_of_head(tab, 1).0 - middle_of_head(tab, 0).0).is_near(75.0, 5.0)
  expect (middle_of_head(tab, 2).0 - middle_of_head(tab, 1).0).is_near(150.0, 5.0)
}

test "a note's tail is as long as its key was held" {
  tab = open_tab("/")
  tab.hover("Main hand: 1 card, octave 4")
  tab.pointer_down()
  wait(3s)
  tab.pointer_up()
  wait(1s)
  length = tab.attribute(css(".tail"), "x2")?.to_float() else 0.0
  expect length.is_near(225.0, 5.0)
}

test "each pass has a bar line, and a thread through its own chords" {
  tab = open_tab("/")
  for count in [4, 4, 4, 6] { deal(tab, count) }
  expect tab.texts(css(".bar-title")) == ["Original", "Original"]
  expect tab.count(css(".thread")) == 2
}

test "the outline under the pointer is the chord that a press then plays" {
  tab = open_tab("/")
  tab.hover("Main hand: 3 cards, octave 5")
  outline = tab.texts(css(".ghost text"))
  deal(tab, 3, octave: 5)
  expect outline.size == 3 and tab.texts(css(".chord text")) == outline
}

test "a thread runs from one note's head to the next one's" {
  tab = open_tab(berg)
  deal(tab, 1, octave: 6)
  wait(1s)
  deal(tab, 1, octave: 3)
  for chord in 1..=2 {
    head = css(".chord:nth-last-child({3 - chord}) .head")
    expect tab.attribute(css(".thread"), "x{chord}") == tab.attribute(head, "cx")
    expect tab.attribute(css(".thread"), "y{chord}") == tab.attribute(head, "cy")
  }
}

test "at an earlier place, the later notes are faint, and the page says that playing replaces them" {
  tab = open_tab(eight_taps)
  expect tab.count(css(".later, .join, .replacing")) == 0
  play(tab, "[ [ shift+backspace")
  expect tab.texts(css(".chord.later text")).join(" ") == "A♭ C♯ E G A B B"
  expect tab.texts(css(".bar-title.later")) == ["Reversed, up 6"] and tab.count(css(".chord")) == 8
  expect tab.is_visible("Playing will replace 4 later taps.")
  wait(5s)
  join = tab.bounding_box(css(".join"))
  heads = tab.bounding_boxes(css(".later .head"))
  expect (heads[0].x + heads[0].width / 2.0).is_near(join.x + join.width / 2.0, 1.0)
  expect heads.all(head => is_inside(head, tab.bounding_box(css(".paper"))))
  play(tab, "]")
  expect tab.is_visible("Playing will replace 1 later tap.")
  play(tab, "[ [")
  expect tab.count(css(".chord.later")) == 8 and tab.count(css(".welcome, .beckons")) == 0
  play(tab, "h")
  expect tab.count(css(".chord")) == 1 and tab.count(css(".later, .join, .replacing")) == 0
}
