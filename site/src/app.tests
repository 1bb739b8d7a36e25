import test_tabs { BoundingBox, BrowserTab, css, open_tab }
import ./helpers { Silence, cards, deal, headings, heard, is_inside, play, webern }

with test_tabs, Speaker = Silence {}

test "the page opens on twelve different cards, and taps deal them from the left" {
  tab = open_tab("/")
  names = tab.texts(css(".deck li"))
  expect Set.of(names).size == 12 and cards(tab, ".dealt") == ""
  deal(tab, 1)
  deal(tab, 3)
  expect cards(tab, ".dealt") == names[..4].join(" ")
  expect cards(tab, ".next") == names[4]
  expect headings(tab) == ["Pass 1 Original 4 of 12 dealt"]
}

test "the same deck is laid out again after its twelfth card" {
  tab = open_tab("/")
  before = cards(tab)
  deal(tab, 4)
  deal(tab, 6)
  deal(tab, 6)
  expect cards(tab) == before
  expect headings(tab) == ["Pass 2 Original 0 of 12 dealt"]
}

test "pointing at a key raises the cards that it would deal" {
  tab = open_tab("/")
  deal(tab, 2)
  tab.hover("Main hand: 3 cards, octave 5")
  expect cards(tab, ".aimed") == tab.texts(css(".deck li"))[2..5].join(" ")
  tab.hover(css("h1"))
  expect cards(tab, ".aimed") == ""
}

test "each card marks its own key on a little keyboard" {
  tab = open_tab("/#0123456789ab")
  lefts = List.filled_by(
    12,
    i => tab.attribute(css(".deck li:nth-child({i + 1}) .marked"), "x")?.to_float() else -1.0,
  )
  expect lefts.map(left => left.to_fixed(2)).join(" ")
    == "0.00 0.65 1.00 1.65 2.00 3.00 3.65 4.00 4.65 5.00 5.65 6.00"
}

test "tapping any card deals the next one" {
  tab = open_tab("/")
  tab.click(css(".deck li:nth-child(9)"))
  expect cards(tab, ".dealt") == cards(tab, ":first-child")
  expect tab.count(css(".down")) == 0
}

test "a key can be pressed without a pointer, and comes up by itself" {
  tab = open_tab("/")
  tab.press_in("Main hand: 1 card, octave 4", "enter")
  expect tab.count(css(".dealt")) == 1 and tab.count(css(".down")) == 1
  test_tabs.wait(400ms)
  expect tab.count(css(".down")) == 0
}

test "the dealt cards are sounded in the octave that was pressed" {
  tab = open_tab("/")
  names = tab.texts(css(".deck li"))
  deal(tab, 1, octave: 6)
  deal(tab, 2, octave: 2)
  expect heard() == ["{names[0]}6", "{names[1]}2 {names[2]}2"]
  expect Speaker.damp.calls.size == 2
}

// Each of these has to hold all of its text, and the number is how much of its foot is covered.
const frames: List<(Text, F64)> = [
  (".masthead", 0.0),
  (".deck", 0.0),
  (".note-card", 0.0),
  (".roll", 0.0),
  (".pad header", 4.0),
  (".keys button", 0.0),
  (".panel > header", 0.0),
  (".tile", 0.0),
  (".taps", 0.0),
  (".strip button", 0.0),
]

const text_tags = ":is(h1, h2, p, label, small, strong, b, span, .link)"

// Where there's text that's too wide for its place, or that runs over any edge of its frame.
fn cut_off(tab: BrowserTab) -> List<Text> {
  one_liners: List<Text> = ["html", ".tile", ".pad", ".deck h2", ".tile strong", ".panel small"]
  var found = one_liners.filter(selector => tab.overflows_horizontally(css(selector)))
  for (selector, covered) in frames {
    texts = css("{selector} {text_tags}")
    if not tab.is_visible(texts) { continue }
    boxes = tab.bounding_boxes(css(selector))
      .map(box => BoundingBox { ..box, height: box.height - covered })
    if not tab.bounding_boxes(texts).all(text => boxes.any(box => is_inside(text, box))) {
      found.push(selector)
    }
  }

  found
}

test "nothing is cut off, and the keys stay put as a partner joins and offers come" {
  set_time_limit(120s)
  (width, height) = each(
    (320, 640),
    (360, 740),
    (390, 800),
    (700, 800),
    (820, 1100),
    (844, 390),
    (1024, 768),
    (1120, 760),
    (1366, 650),
  )
  tab = open_tab(webern)
  tab.set_reduced_motion(true)
  tab.set_frame_rate(5)
  tab.resize(width, height)
  before = tab.bounding_box(css(".stage"))
  expect cut_off(tab) == []

  // The partner has the longest title, and each hand in turn gets to its half first.
  play(tab, "shift+p ".repeat(4))
  keys = tab.bounding_boxes(css(".keys"))
  tab.press("g")
  expect tab.is_visible("Helping the main hand catch up") and cut_off(tab) == []
  expect tab.bounding_boxes(css(".keys")) == keys
  play(tab, "p p a left shift+p")
  expect tab.is_visible("Helping the second hand catch up")
    and tab.is_visible("Leaves after this pass.")
  expect tab.has_text(css(".chosen"), "Flipped and reversed, up") and cut_off(tab) == []
  expect tab.bounding_box(css(".stage")) == before

  play(tab, "shift+p p left")
  expect tab.count(css(".pad")) == 2 and tab.count(css(".chosen")) == 1
  expect tab.bounding_box(css(".stage")) == before
  expect cut_off(tab) == []
}

test "random use never breaks the page" {
  set_time_limit(120s)
  tab = open_tab("/")
  tab.set_frame_rate(5)
  tab.run_random_steps(60)
}

fn fit(tab: BrowserTab, texts: Str, places: Str) -> Bool {
  boxes = tab.bounding_boxes(css(places))
  tab.bounding_boxes(css(texts)).all(text => boxes.any(box => is_inside(text, box)))
}

test "the writing fits in the dialogs, on the dial and on each of the roll's notes" {
  set_time_limit(120s)
  (width, height) = each((320, 640), (740, 360), (1366, 650))
  tab = open_tab(webern)
  tab.set_reduced_motion(true)
  tab.set_frame_rate(5)
  tab.resize(width, height)
  play(tab, "p ;")
  expect fit(tab, ".chord text", ".chord .head")
  if width >= 700 { expect fit(tab, ".pip text", ".pip circle") }

  tab.press("?")
  expect not tab.overflows_horizontally(css("dialog, dialog div"))
  tab.click("Close")
  tab.click("Arrange")
  expect not tab.overflows_horizontally(css("dialog, dialog div"))
  expect fit(tab, ".order b", ".order .note-card")
    and fit(tab, ".famous button > *", ".famous button")
  tab.click("Start with this deck")
}
