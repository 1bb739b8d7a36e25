import test_tabs { css, open_tab, wait }
import ../audio/speaker { Speaker }
import ../helpers { Silence, berg, heard, open, play }

with test_tabs, Speaker = Silence {}

test "the paper deals one card, in the octave at the pointer's height" {
  tab = open_tab(berg)
  paper = tab.bounding_box(css(".paper"))
  for height in [0.5, 0.02, 0.98, 0.3] {
    tab.point_at(css(".paper"), paper.width / 2.0, paper.height * height)
    tab.pointer_down()
    tab.pointer_up()
  }

  expect heard() == ["G4", "B♭6", "D2", "F♯5"]
}

test "sliding across the keys deals from each, but a wobble over an edge doesn't" {
  tab = open_tab("/")
  keys = tab.bounding_box(css(".keys"))
  edge = keys.height / 5.0
  tab.point_at(css(".keys"), 20.0, edge - 3.0)
  tab.pointer_down()
  tab.point_at(css(".keys"), 20.0, edge + 3.0)
  expect heard().size == 1
  tab.point_at(css(".keys"), 20.0, edge * 1.5)
  tab.point_at(css(".keys"), 20.0, edge * 2.5)
  expect heard().map(name => name[name.size - 1] - '0') == [6, 5, 4]
  expect tab.count(css(".down")) == 1
}

test "a tap that brings in the second hand deals once, though the keys move under the finger" {
  tab = open_tab(berg)
  tab.resize(390, 800)
  play(tab, "; j shift+p")
  key = tab.bounding_box("Main hand: 4 cards, octave 4")
  tab.finger_down(css("html"), key.x + 20.0, key.y + 20.0)
  tab.finger_move(css("html"), key.x + 22.0, key.y + 20.0)
  expect tab.count(css(".pad")) == 2 and heard()[2..] == ["B4 C♯4 E♭4 F4"]
}

test "whatever a press does to the layout, it deals once and ends when it's let go" {
  set_time_limit(120s)
  (width, height) = each((390, 900), (1800, 900))
  is_joining = each(true, false)
  tab = open(berg)
  tab.resize(width, height)
  places: List<Text> = if is_joining {
    [".pad .keys", ".paper", ".deck ol"]
  } else {
    [".pad:first-child .keys", ".pad:last-child .keys", ".paper", ".deck.second-hand ol"]
  }

  for place in places {
    // These links stop one card short of a pass's end, where Berg's reversal joins or leaves.
    tab.visit(berg + if is_joining { "NgAAIgAABAAAfwAA" } else { "fwAANgAANgAANgAAIgAABAAAeQAA" })
    box = tab.bounding_box(css(place))
    (x, y) = (box.x + box.width * 0.7, box.y + box.height / 2.0)
    before = heard().size
    tab.point_at(css("html"), x, y)
    tab.pointer_down()
    expect tab.count(css(".pad")) == if is_joining { 2 } else { 1 }
    tab.point_at(css("html"), x + 2.0, y + 2.0)
    expect heard().size == before + 1 and tab.count(css(".chord.held")) == 1
    tab.point_at(css("html"), 2.0, y)
    tab.pointer_up()
    expect tab.count(css(".chord.held")) == 0
    wait(500ms)
  }
}
