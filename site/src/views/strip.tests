import test_tabs { BrowserTab, css, open_tab, wait }
import ../audio/speaker { Speaker }
import ../helpers { Silence, berg, eight_taps, heard, is_inside, open, place, play }

with test_tabs, Speaker = Silence {}

const marked = css(".strip [aria-current=true]")

const passes: List<Text> = ["Pass 1 Original", "Pass 2 Flipped, up 10", "Pass 3 Reversed, up 6"]

// The pass that's marked, and how far through it the mark is.
fn mark(tab: BrowserTab) -> (Text, Int) {
  (pass, line) = (tab.bounding_box(marked), tab.bounding_box(css(".strip i")))
  (tab.texts(marked).join("|"), ((line.x - pass.x) / pass.width * 12.0).round().to_int() else -1)
}

test "the strip names each pass, marks the place, and goes to the start of one that's pressed" {
  tab = open_tab(eight_taps)
  expect tab.texts(css(".strip button")) == passes and mark(tab) == (passes[2], 1)
  for pass, tap in [0, 3, 7] {
    tab.click(passes[pass])
    expect place(tab) == "Tap {tap} of 8" and mark(tab) == (passes[pass], 0)
  }

  play(tab, "backspace")
  expect mark(tab) == (passes[1], 9) and heard().is_empty()
}

test "the strip has the piece's own decks, and follows Listen and a revision" {
  tab = open(eight_taps)
  play(tab, "[ [ right")
  expect tab.texts(css(".strip button")) == passes
  play(tab, "shift+l")
  wait(4100ms)
  expect tab.texts(marked) == [passes[2]]
  tab.click(passes[1])
  expect tab.is_visible("Listen") and place(tab) == "Tap 3 of 8"
  play(tab, "right ; ;")
  expect tab.texts(css(".strip button")) == [passes[0], "Pass 2 Reversed", "Pass 3 Reversed"]
}

test "a long strip can be scrolled to every pass, and comes back to the place at a step" {
  set_time_limit(120s)
  (width, height) = each((360, 640), (1800, 900))

  // Each of these taps deals six cards, and is held for a second.
  tab = open_tab(berg + "NgAANwPo".repeat(200))
  tab.resize(width, height)
  wait(100ms)
  strip = css(".strip")
  expect tab.texts(marked) == ["Pass 101 Original"]
  expect is_inside(tab.bounding_box(marked), tab.bounding_box(strip))
  var seen = Set<Text>()
  for _ in 0..12 {
    for name in tab.texts(css(".strip button")) { seen.add(name) }
    (frame, drawn) = (tab.bounding_box(strip), tab.bounding_box(css(".strip button:first-child")))
    last = tab.bounding_box(css(".strip button:last-child"))
    expect drawn.x < frame.x + 0.5 and last.x + last.width > frame.x + frame.width - 0.5
    tab.scroll_by(strip, -1000.0, 0.0)
    wait(100ms)
  }

  expect seen.size == 101
  before = tab.bounding_box("Pass 3 Original").x
  tab.click("Pass 3 Original")
  expect place(tab) == "Tap 4 of 200" and tab.bounding_box(marked).x == before
  tab.scroll_by(strip, 9000.0, 0.0)
  play(tab, "shift+backspace")
  wait(100ms)
  expect is_inside(tab.bounding_box(marked), tab.bounding_box(strip))
}
