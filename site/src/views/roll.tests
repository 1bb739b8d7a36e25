import test_tabs { BrowserTab, css, open_tab, wait }
import ../audio/speaker { Speaker }
import ../helpers { Silence, berg, deal, eight_taps, heard, is_inside, open, play }

with test_tabs, Speaker = Silence {}

const single = "Main hand: 1 card, octave 4"

fn middle_of_head(tab: BrowserTab, chord: Int) -> (F64, F64) {
  box = tab.bounding_boxes(css(".chord .head"))[chord]
  (box.x + box.width / 2.0, box.y + box.height / 2.0)
}

test "the roll shows each note that was heard, level with the key that played it" {
  tab = open_tab("/")
  expect tab.count(css(".welcome")) == 1
  for chord, octave in [6, 2, 4] {
    deal(tab, 1, octave: octave)
    key = tab.bounding_box("Main hand: 1 card, octave {octave}")
    expect key.y < middle_of_head(tab, chord).1 < key.y + key.height
    expect "{tab.texts(css(".chord text"))[chord]}{octave}" == heard()[chord]
  }

  expect tab.count(css(".welcome")) == 0
}

test "notes are spaced by their rhythm, but a long silence counts as two seconds" {
  tab = open_tab("/")
  deal(tab, 1)
  wait(1s)
  deal(tab, 1)
  wait(1m)
  deal(tab, 1)
  expect (middle_of_head(tab, 1).0 - middle_of_head(tab, 0).0).is_near(75.0, 5.0)
  expect (middle_of_head(tab, 2).0 - middle_of_head(tab, 1).0).is_near(150.0, 5.0)
}

test "a note's tail is as long as its key was held" {
  tab = open_tab("/")
  tab.hover(single)
  tab.pointer_down()
  wait(3s)
  tab.pointer_up()
  wait(1s)
  length = tab.attribute(css(".tail"), "x2")?.to_float() else 0.0
  expect length.is_near(225.0, 5.0)
}

test "each pass has a bar line, and a thread through its own chords" {
  tab = open_tab("/")
  for count in [4, 4, 4, 6] { deal(tab, count) }
  expect tab.texts(css(".bar-title")) == ["Original", "Original"]
  expect tab.count(css(".thread")) == 2
}

test "the outline under the pointer is the chord that a press then plays" {
  tab = open_tab("/")
  tab.hover("Main hand: 3 cards, octave 5")
  outline = tab.texts(css(".ghost text"))
  deal(tab, 3, octave: 5)
  expect outline.size == 3 and tab.texts(css(".chord text")) == outline
}

test "sliding across the keys deals from each, but a wobble over an edge doesn't" {
  tab = open_tab("/")
  keys = tab.bounding_box(css(".keys"))
  edge = keys.height / 5.0
  tab.point_at(css(".keys"), 20.0, edge - 3.0)
  tab.pointer_down()
  tab.point_at(css(".keys"), 20.0, edge + 3.0)
  expect heard().size == 1
  tab.point_at(css(".keys"), 20.0, edge * 1.5)
  tab.point_at(css(".keys"), 20.0, edge * 2.5)
  expect heard().map(name => name[name.size - 1] - '0') == [6, 5, 4]
  expect tab.count(css(".down")) == 1
}

test "two fingers hold two chords, and an interruption lets go of both" {
  tab = open_tab("/")
  tab.finger_down(single, 10.0, 10.0)
  tab.finger_down("Main hand: 3 cards, octave 2", 10.0, 10.0, finger: 2)
  expect tab.count(css(".chord.held")) == 2
  tab.cancel_touch()
  expect tab.count(css(".chord.held")) == 0 and Speaker.damp.calls.size == 2
}

test "a key under two fingers stays down until both are lifted" {
  tab = open_tab("/")
  tab.finger_down(single, 10.0, 10.0)
  tab.finger_down(single, 30.0, 30.0, finger: 2)
  tab.finger_up()
  expect heard().size == 2 and tab.count(css(".down")) == 1
  tab.finger_up(finger: 2)
  expect tab.count(css(".down")) == 0
}

test "the paper deals one card, in the octave at the pointer's height" {
  tab = open_tab(berg)
  paper = tab.bounding_box(css(".paper"))
  for height in [0.5, 0.02, 0.98, 0.3] {
    tab.point_at(css(".paper"), paper.width / 2.0, paper.height * height)
    tab.pointer_down()
    tab.pointer_up()
  }

  expect heard() == ["G4", "B♭6", "D2", "F♯5"]
}

test "a thread runs from one note's head to the next one's" {
  tab = open_tab(berg)
  deal(tab, 1, octave: 6)
  wait(1s)
  deal(tab, 1, octave: 3)
  for chord in 1..=2 {
    head = css(".chord:nth-last-child({3 - chord}) .head")
    expect tab.attribute(css(".thread"), "x{chord}") == tab.attribute(head, "cx")
    expect tab.attribute(css(".thread"), "y{chord}") == tab.attribute(head, "cy")
  }
}

test "a tap that brings in the second hand deals once, though the keys move under the finger" {
  tab = open_tab(berg)
  tab.resize(390, 800)
  play(tab, "; j shift+p")
  key = tab.bounding_box("Main hand: 4 cards, octave 4")
  tab.finger_down(css("html"), key.x + 20.0, key.y + 20.0)
  tab.finger_move(css("html"), key.x + 22.0, key.y + 20.0)
  expect tab.count(css(".pad")) == 2 and heard()[2..] == ["B4 C♯4 E♭4 F4"]
}

test "a mouse that's let go beside the page lifts its key, though that key's pad has gone" {
  tab = open_tab(berg)
  tab.resize(1800, 900)
  play(tab, "shift+p ; ; ;")
  tab.click("Play alone")
  tab.hover("Second hand: 6 cards, octave 3")
  tab.pointer_down()
  expect tab.count(css(".pad")) == 1 and tab.count(css(".chord.held")) == 1
  tab.point_at(css("html"), 20.0, 400.0)
  tab.pointer_up()
  expect tab.count(css(".chord.held")) == 0
}

test "whatever a press does to the layout, it deals once and ends when it's let go" {
  set_time_limit(120s)
  (width, height) = each((390, 900), (1800, 900))
  is_joining = each(true, false)
  tab = open(berg)
  tab.resize(width, height)
  places: List<Text> = if is_joining {
    [".pad .keys", ".paper", ".deck ol"]
  } else {
    [".pad:first-child .keys", ".pad:last-child .keys", ".paper", ".deck.second-hand ol"]
  }

  for place in places {
    // These links stop one card short of a pass's end, where Berg's reversal joins or leaves.
    tab.visit(berg + if is_joining { "NgAAIgAABAAAfwAA" } else { "fwAANgAANgAANgAAIgAABAAAeQAA" })
    box = tab.bounding_box(css(place))
    (x, y) = (box.x + box.width * 0.7, box.y + box.height / 2.0)
    before = heard().size
    tab.point_at(css("html"), x, y)
    tab.pointer_down()
    expect tab.count(css(".pad")) == if is_joining { 2 } else { 1 }
    tab.point_at(css("html"), x + 2.0, y + 2.0)
    expect heard().size == before + 1 and tab.count(css(".chord.held")) == 1
    tab.point_at(css("html"), 2.0, y)
    tab.pointer_up()
    expect tab.count(css(".chord.held")) == 0
    wait(500ms)
  }
}

test "at an earlier place, the later notes are faint, and the page says that playing replaces them" {
  tab = open_tab(eight_taps)
  expect tab.count(css(".later, .join, .replacing")) == 0
  play(tab, "[ [ shift+backspace")
  expect tab.texts(css(".chord.later text")).join(" ") == "A♭ C♯ E G A B B"
  expect tab.texts(css(".bar-title.later")) == ["Reversed, up 6"] and tab.count(css(".chord")) == 8
  expect tab.is_visible("Playing will replace 4 later taps.")
  wait(5s)
  join = tab.bounding_box(css(".join"))
  heads = tab.bounding_boxes(css(".later .head"))
  expect (heads[0].x + heads[0].width / 2.0).is_near(join.x + join.width / 2.0, 1.0)
  expect heads.all(head => is_inside(head, tab.bounding_box(css(".paper"))))
  play(tab, "]")
  expect tab.is_visible("Playing will replace 1 later tap.")
  play(tab, "[ [")
  expect tab.count(css(".chord.later")) == 8 and tab.count(css(".welcome, .beckons")) == 0
  play(tab, "h")
  expect tab.count(css(".chord")) == 1 and tab.count(css(".later, .join, .replacing")) == 0
}
