import test_tabs { BoundingBox, BrowserTab, css, open_tab }
import ./audio/speaker { Speaker }
import ./helpers { Silence, berg, is_inside }

with test_tabs, Speaker = Silence {}

data Screen { width: Int, height: Int }

const phones: List<Screen> = [
  Screen { width: 844, height: 390 },
  Screen { width: 390, height: 664 },
  Screen { width: 360, height: 640 },
]

fn open_on(screen: Screen, address: Str) -> BrowserTab {
  tab = open_tab(address)
  tab.set_reduced_motion(true)
  tab.set_frame_rate(2)
  tab.resize(screen.width, screen.height)
  tab
}

// A click would scroll to its target, so these tests play from the keyboard.
fn play(tab: BrowserTab, keys: Str) {
  for key in keys.words() { tab.press(key) }
}

fn is_in_view(box: BoundingBox, screen: Screen) -> Bool {
  is_inside(box, BoundingBox {
    x: 0.0,
    y: 0.0,
    width: F64(screen.width),
    height: F64(screen.height),
  })
}

// What keeps someone from playing and changing decks without scrolling.
fn obstacles(tab: BrowserTab, screen: Screen) -> List<Text> {
  var found = List<Text>()
  for part in [".deck li", ".keys button", ".offers .tile"] {
    if not tab.bounding_boxes(css(part)).all(box => is_in_view(box, screen)) {
      found.push("{part} is out of view")
    }
  }

  if tab.bounding_boxes(css(".keys button")).any(key => key.width < 28.0 or key.height < 28.0) {
    found.push("a key is too small")
  }

  found
}

test "on a phone, the cards, the keys and the open offers are in view together" {
  set_time_limit(120s)
  screen = each(phones)
  hands = each(1, 2)
  tab = open_on(screen, berg)
  play(tab, if hands == 1 { "; k" } else { "shift+p ; g k" })
  expect tab.count(css(".deck li")) == 12 * hands and tab.count(css(".keys button")) == 25 * hands
  expect tab.count(css(".offers button")) == 4
  expect obstacles(tab, screen) == []
}
