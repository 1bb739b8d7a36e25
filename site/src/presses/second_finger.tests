import test_tabs { BrowserTab, css, wait }
import ../audio/speaker { Speaker }
import ../helpers { Screen, Silence, berg, headings, heard, open, phone, place, tablet }

with test_tabs, Speaker = Silence {}

const six_cards = "Main hand: 6 cards, octave 4"
const flipped = css(".offers .tile:nth-child(2)")

// The first finger stays on the last chord of Berg's first pass.
fn hold_last_chord(tab: BrowserTab) {
  tab.tap(six_cards)
  tab.finger_down(six_cards, 10.0, 10.0)
}

fn put_second_finger_on(tab: BrowserTab, target: Str) {
  box = tab.bounding_box(target)
  tab.finger_down(target, box.width / 2.0, box.height / 2.0, finger: 2)
}

fn tap_with_second_finger(tab: BrowserTab, target: Str) {
  put_second_finger_on(tab, target)
  tab.finger_up(finger: 2)
}

fn is_ringing(tab: BrowserTab) -> Bool { tab.count(css(".chord.held")) == 1 }

test "a second finger picks a deck while the last chord rings" {
  set_time_limit(120s)
  tab = open(berg, screen: each(phone, Screen { width: 844, height: 390 }, tablet))
  hold_last_chord(tab)
  tap_with_second_finger(tab, flipped)
  expect tab.attribute(flipped, "aria-pressed") == "true"
  wait(1s)
  expect is_ringing(tab) and Speaker.damp.calls.size == 1
  tab.finger_up()
  expect not is_ringing(tab)
  tab.tap("Main hand: 3 cards, octave 4")
  expect headings(tab) == ["Pass 2 Flipped, up 10 3 of 12 dealt"] and heard()[2..] == ["F4 D4 B♭4"]
}

test "a finger raises the deck, adds a hand, spreads chords and steps back, with or without a chord" {
  set_time_limit(120s)
  is_held = each(true, false)
  tab = open(berg, screen: tablet)
  hold_last_chord(tab)
  if not is_held { tab.finger_up() }
  tap_with_second_finger(tab, "Raise the deck")
  expect headings(tab) == ["Pass 2 Shifted, up 1 0 of 12 dealt"]
  tap_with_second_finger(tab, css(".partners .tile"))
  expect tab.count(css(".pad")) == 2
  tap_with_second_finger(tab, "Spread chords")
  expect tab.is_checked("Spread chords") and is_ringing(tab) == is_held
  tap_with_second_finger(tab, "Back a tap")
  expect place(tab) == "Tap 1 of 2" and not is_ringing(tab) and heard().size == 2
}

test "a swipe up from an offer scrolls the page, and picks nothing" {
  tab = open(berg, screen: phone)
  for _ in 0..2 { tab.tap(six_cards) }
  top = tab.bounding_box(flipped).y
  tab.finger_down(flipped, 30.0, 50.0)
  tab.finger_move(flipped, 30.0, -100.0)
  tab.finger_up()
  expect tab.bounding_box(flipped).y < top and tab.count(css(".offers [aria-pressed=true]")) == 0
}

test "a finger works a switch once, however its touch overlaps a chord's" {
  set_time_limit(120s)

  // A key's finger goes down at K and up at k, and the switch's at S and s.
  order = each("KSsk", "KSks", "SKks", "SKsk", "KkSs", "SsKk", "KSkKsk")
  tab = open(berg, screen: tablet)
  for step in order.bytes {
    match step {
      'K' => tab.finger_down(six_cards, 10.0, 10.0)
      'k' => tab.finger_up()
      'S' => put_second_finger_on(tab, "Spread chords")
      else => tab.finger_up(finger: 2)
    }
  }

  expect tab.is_checked("Spread chords") and heard().size == order.bytes.count(it => it == 'K')
}

test "a second finger that swipes, slides off or is interrupted presses nothing" {
  set_time_limit(120s)
  tab = open(berg, screen: tablet)
  hold_last_chord(tab)
  for (from, to) in [(80.0, 10.0), (3.0, -5.0)] {
    tab.finger_down(flipped, 60.0, from, finger: 2)
    tab.finger_move(flipped, 60.0, to, finger: 2)
    tab.finger_up(finger: 2)
  }

  put_second_finger_on(tab, flipped)
  tab.cancel_touch()
  expect tab.count(css(".offers [aria-pressed=true]")) == 0
}

test "a second finger on a dialog's writing leaves it open" {
  tab = open(berg, screen: tablet)
  hold_last_chord(tab)
  for target in ["Arrange", css("dialog h2")] { tap_with_second_finger(tab, target) }
  expect tab.count(css("dialog")) == 1 and is_ringing(tab)
}

test "a finger picks a deck while a mouse or the keyboard holds the chord" {
  is_mouse = each(true, false)
  tab = open(berg, screen: tablet)
  tab.press(";")
  tab.hover(six_cards)
  if is_mouse { tab.pointer_down() } else { tab.key_down(";") }
  tab.tap(flipped)
  expect tab.attribute(flipped, "aria-pressed") == "true" and is_ringing(tab)
}
