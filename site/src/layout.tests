// Where things are on the page, at many sizes.
import test_tabs { BoundingBox, BrowserTab, css, open_tab }
import ./audio/speaker { Speaker }
import ./helpers {
  Screen, Silence, berg, headings, is_inside, old_piece, open, place, play, webern,
}

// A click would scroll to its target, so these tests play from the keyboard.
with test_tabs, Speaker = Silence {}

const phones: List<Screen> = [
  Screen { width: 844, height: 390 },
  Screen { width: 390, height: 664 },
  Screen { width: 360, height: 640 },
]

fn is_in_view(box: BoundingBox, screen: Screen) -> Bool {
  is_inside(box, BoundingBox {
    x: 0.0,
    y: 0.0,
    width: F64(screen.width),
    height: F64(screen.height),
  })
}

// What keeps someone from playing, changing decks and mending a slip without scrolling.
fn obstacles(tab: BrowserTab, screen: Screen) -> List<Text> {
  var found = List<Text>()
  for part in [".deck li", ".keys button", ".offers .tile", ".taps button"] {
    if not tab.bounding_boxes(css(part)).all(box => is_in_view(box, screen)) {
      found.push("{part} is out of view")
    }
  }

  keys = tab.bounding_boxes(css(".keys button, .taps button"))
  if keys.any(key => key.width < 28.0 or key.height < 28.0) { found.push("a key is too small") }

  found
}

test "on a phone, the cards, the keys and the open offers are in view together" {
  set_time_limit(120s)
  screen = Screen { ..each(phones), is_touched: each(true, false) }
  hands = each(1, 2)
  tab = open(berg, screen: screen)
  play(tab, if hands == 1 { "; k" } else { "shift+p ; g k" })
  expect tab.count(css(".deck li")) == 12 * hands and tab.count(css(".keys button")) == 25 * hands
  expect tab.count(css(".offers button")) == 4
  expect obstacles(tab, screen) == []
}

const other_phones: List<Screen> = [
  Screen { width: 320, height: 640 },
  Screen { width: 430, height: 740 },
  Screen { width: 640, height: 360 },
  Screen { width: 932, height: 430 },
]

test "on any phone, the instrument stays in view and in place all through a piece" {
  set_time_limit(120s)
  screen = each(phones + other_phones)
  tab = open(webern, screen: screen)
  places = tab.bounding_boxes(css(".stage, .offers .tile"))

  // Offers open, a deck and a late partner are picked, and two hands go on to another pick.
  for keys in ["", "; k", "left shift+p shift+p", "k", "; g k", "left k"] {
    play(tab, keys)
    expect obstacles(tab, screen) == []
    expect tab.bounding_boxes(css(".stage, .offers .tile")) == places
  }

  expect tab.count(css(".keys button")) == 50 and not tab.overflows_horizontally(css("html"))
  expect is_in_view(tab.bounding_box("Keep the same deck"), screen)
}

const controls = ":is(button, label, .tile):not(.toast *)"

fn count_covered(tab: BrowserTab, selector: Str = controls) -> Int {
  if not tab.is_visible(css(".toast")) { return 0 }

  // The gaps in the list would take a tap too.
  notices = tab.bounding_boxes(css(".toasts, .toast"))
  tab.bounding_boxes(css(selector)).count(box => notices.any(notice => notice.overlaps(box)))
}

test "on a phone, a notice covers no control and moves none, and its own button works" {
  set_time_limit(120s)
  screen = Screen { ..each(phones), is_touched: each(true, false) }
  tab = open(berg, screen: screen)
  play(tab, "; k")
  lasting = css(".masthead :is(button, label), .keys button, .offers .tile")
  places = tab.bounding_boxes(lasting)
  tab.click("Shuffle")
  expect tab.is_visible("Started a new piece.")
  expect count_covered(tab) == 0 and tab.bounding_boxes(lasting) == places
  tab.visit(old_piece)
  expect tab.is_visible("This link holds a piece of music.")
  expect count_covered(tab) == 0 and tab.bounding_boxes(lasting) == places
  expect tab.bounding_boxes(css(".toast")).all(notice => is_in_view(notice, screen))
  tab.click("Play it")
  expect tab.is_visible("Stop")
  tab.click("Undo")
  expect headings(tab) == ["Pass 1 Original 9 of 12 dealt"]
}

// These are at the edges of the layouts for larger windows.
const windows: List<Screen> = [
  Screen { width: 700, height: 500 },
  Screen { width: 1020, height: 768 },
  Screen { width: 1280, height: 490 },
  Screen { width: 1280, height: 500 },
]

fn with_mouse(screen: Screen) -> Screen { Screen { ..screen, is_touched: false } }

test "no notice covers a control, in a pile, on a scrolled page or by a dialog" {
  set_time_limit(120s)
  screen = each(phones + other_phones + windows + windows.map(with_mouse))
  tab = open("/#777777777777", screen: screen)
  for keys in ["", "h shift+s", "h shift+s", "h shift+s", "shift+p ; g k left"] {
    play(tab, keys)
    expect count_covered(tab) == 0
  }

  tab.click("Copy link")
  expect is_in_view(tab.bounding_box(css(".toast", showing: "Copied a link")), screen)
  expect count_covered(tab) == 0
  for distance in [60.0, 1000.0] {
    tab.scroll_by(css(".paper"), 0.0, distance)
    expect count_covered(tab) == 0
  }

  for (opener, closer) in [("How to play", "Close"), ("Arrange", "Cancel")] {
    tab.click(opener)
    expect count_covered(tab, selector: "dialog {controls}") == 0
    expect not tab.is_visible(css(".toast"))
    tab.click(closer)
    expect tab.is_visible("Undo") and count_covered(tab) == 0
  }
}

test "on a phone, an earlier place has its offers and tap buttons in view, clear of the notice" {
  set_time_limit(120s)
  screen = each(phones)
  hands = each(1, 2)
  tab = open(berg, screen: screen)
  play(tab, if hands == 1 { "; k k h h" } else { "shift+p ; g k k g h h" })
  for _ in 0..3 { tab.tap("Back a tap") }
  expect tab.count(css(".keys button")) == 25 * hands and tab.count(css(".offers button")) == 4
  expect obstacles(tab, screen) == []
  expect is_inside(tab.bounding_box(css(".replacing")), tab.bounding_box(css(".roll")))
  play(tab, "h backspace")
  expect tab.is_visible("Dropped 3 taps.") and count_covered(tab) == 0
  expect obstacles(tab, screen) == []
}

test "the step buttons stay still as partners, picks and offers come and go" {
  set_time_limit(120s)
  screen = each(phones + other_phones[..1] + windows[..2] + [Screen { width: 1366, height: 650 }])
  tab = open(webern, screen: screen)
  play(tab, "; k left shift+p k ; g k left shift+p shift+p shift+p shift+p ; g h")
  buttons = css(".timeline > button, .taps button")
  places = tab.bounding_boxes(buttons)
  expect places.size == 5 and place(tab) == "Tap 9 of 9"
  for _ in 0..9 {
    play(tab, "backspace")
    expect tab.bounding_boxes(buttons) == places
  }
}

test "the deck's buttons are big enough, stay still as its name changes, and are clear of all else" {
  set_time_limit(120s)
  screen = each(phones + other_phones[..1] + windows + [Screen { width: 560, height: 360 }])
  tab = open(webern, screen: screen)
  play(tab, "h shift+s h shift+s")
  tab.visit(old_piece)
  play(tab, "[ [")
  buttons = css(".deck-buttons button")
  places = tab.bounding_boxes(buttons)
  expect places.size == 2 and places.all(box => box.width >= 28.0 and box.height >= 28.0)
  others =
    css("{controls}:not(.deck-buttons *), .deck li, .deck h2 > *, hgroup p, h1, .dial, .toast")

  // One hand and then two go through the shortest name and the longest.
  for keys in ["down", "up", "; ; left {"down ".repeat(5)}", "up", "shift+p", "down", "right up"] {
    play(tab, keys)
    expect tab.bounding_boxes(buttons) == places and tab.count(css(".toast")) > 0
    expect not tab.bounding_boxes(others).any(other => places.any(box => box.overlaps(other)))
    expect not tab.overflows_horizontally(css("html, .deck h2, .panel small"))
    if phones.has(screen) { expect obstacles(tab, screen) == [] }
  }

  expect tab.texts(css(".deck h2 span"))[0] == "Shifted, up 11"
  tab.tap("Raise the deck")
  expect tab.texts(css(".deck h2 span"))[0] == "Original"
}

test "a laptop's window shows the whole page, with the timeline" {
  screen =
    with_mouse(each(Screen { width: 1280, height: 590 }, Screen { width: 1440, height: 760 }))
  tab = open(old_piece, screen: screen)
  expect obstacles(tab, screen) == []
  expect tab.bounding_boxes(css(".timeline, .panel")).all(box => is_in_view(box, screen))
}

test "a laptop's window shows all of How to play" {
  screen =
    with_mouse(each(Screen { width: 1040, height: 680 }, Screen { width: 1366, height: 650 }))
  tab = open(berg, screen: screen)
  play(tab, "?")
  dialog = tab.bounding_box(css("dialog"))
  expect is_in_view(dialog, screen)
  expect tab.bounding_boxes(css(".topics :is(p, kbd)")).all(box => is_inside(box, dialog))
}

// Each of these has to hold all of its text, and the number is how much of its foot is covered.
const frames: List<(Text, F64)> = [
  (".masthead", 0.0),
  (".deck", 0.0),
  (".note-card", 0.0),
  (".roll", 0.0),
  (".pad header", 4.0),
  (".keys button", 0.0),
  (".panel > header", 0.0),
  (".tile", 0.0),
  (".taps", 0.0),
  (".strip button", 0.0),
]

const text_tags = ":is(h1, h2, p, label, small, strong, b, span, .link)"

// Where there's text that's too wide for its place, or that runs over any edge of its frame.
fn cut_off(tab: BrowserTab) -> List<Text> {
  one_liners: List<Text> = ["html", ".tile", ".pad", ".deck h2", ".tile strong", ".panel small"]
  var found = one_liners.filter(selector => tab.overflows_horizontally(css(selector)))
  for (selector, covered) in frames {
    texts = css("{selector} {text_tags}")
    if not tab.is_visible(texts) { continue }
    boxes = tab.bounding_boxes(css(selector))
      .map(box => BoundingBox { ..box, height: box.height - covered })
    if not tab.bounding_boxes(texts).all(text => boxes.any(box => is_inside(text, box))) {
      found.push(selector)
    }
  }

  found
}

test "nothing is cut off, and the keys stay put as a partner joins and offers come" {
  set_time_limit(120s)
  (width, height) = each(
    (320, 640),
    (360, 740),
    (390, 800),
    (700, 800),
    (820, 1100),
    (844, 390),
    (1024, 768),
    (1120, 760),
    (1366, 650),
  )
  tab = open(webern, screen: Screen { width, height, is_touched: false })
  before = tab.bounding_box(css(".stage"))
  expect cut_off(tab) == []

  // The partner has the longest title, and each hand in turn gets to its half first.
  play(tab, "shift+p ".repeat(4))
  keys = tab.bounding_boxes(css(".keys"))
  tab.press("g")
  expect tab.is_visible("Helping the main hand catch up") and cut_off(tab) == []
  expect tab.bounding_boxes(css(".keys")) == keys
  play(tab, "p p a left shift+p")
  expect tab.is_visible("Helping the second hand catch up")
    and tab.is_visible("Leaves after this pass.")
  expect tab.has_text(css(".chosen"), "Flipped and reversed, up") and cut_off(tab) == []
  expect tab.bounding_box(css(".stage")) == before

  play(tab, "shift+p p left")
  expect tab.count(css(".pad")) == 2 and tab.count(css(".chosen")) == 1
  expect tab.bounding_box(css(".stage")) == before
  expect cut_off(tab) == []
}

fn fit(tab: BrowserTab, texts: Str, places: Str) -> Bool {
  boxes = tab.bounding_boxes(css(places))
  tab.bounding_boxes(css(texts)).all(text => boxes.any(box => is_inside(text, box)))
}

test "the writing fits in the dialogs, on the dial and on each of the roll's notes" {
  set_time_limit(120s)
  (width, height) = each((320, 640), (740, 360), (1366, 650))
  tab = open(webern, screen: Screen { width, height, is_touched: false })
  play(tab, "p ;")
  expect fit(tab, ".chord text", ".chord .head")
  if width >= 700 { expect fit(tab, ".pip text", ".pip circle") }

  tab.press("?")
  expect not tab.overflows_horizontally(css("dialog, dialog div"))
  tab.click("Close")
  tab.click("Arrange")
  expect not tab.overflows_horizontally(css("dialog, dialog div"))
  expect fit(tab, ".order b", ".order .note-card")
    and fit(tab, ".famous button > *", ".famous button")
  tab.click("Start with this deck")
}

test "each tile's name is one line, and is clear of the tile's top edge" {
  set_time_limit(120s)
  (width, height) = each((320, 640), (640, 360), (1120, 760), (1366, 650))
  tab = open_tab(each(berg, webern))
  tab.resize(width, height)
  tiles = tab.bounding_boxes(css(".partners .tile"))
  for i, name in tab.bounding_boxes(css(".partners strong")) {
    expect name.height < 20.0 and name.y - tiles[i].y >= 6.0
  }

  expect Set.of(tiles.map(tile => "{tile.y}")).size <= 2
  expect not tab.overflows_horizontally(css(".partners, .partners *"))
}
