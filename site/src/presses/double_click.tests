import test_tabs { BrowserTab, css, wait }
import ../audio/speaker { Speaker }
import ../helpers { Screen, Silence, berg, eight_taps, heard, open, phone, place }

with test_tabs, Speaker = Silence {}

const laptop = Screen { width: 1366, height: 768, is_touched: false, is_animated: true }

test "a double click on Cancel or Close leaves the ending alone" {
  set_time_limit(120s)
  tab = open(eight_taps, screen: laptop)
  tab.press("backspace")
  for (opener, closer) in [("Arrange", "Cancel"), ("How to play", "Close")] {
    tab.click(opener)
    tab.double_click(closer)
    wait(1s)
    expect heard().is_empty() and tab.count(css("dialog")) == 0
    expect place(tab) == "Tap 7 of 8" and tab.address() == eight_taps
  }

  tab.click("Arrange")
  tab.double_click("Start with this deck")
  expect place(tab) == "Tap 0 of 0" and heard().is_empty()
}

test "a double click or a double tap on Show me plays the study, and records nothing" {
  set_time_limit(120s)
  is_touched = each(false, true)
  tab = open(berg, screen: if is_touched { phone } else { laptop })
  box = tab.bounding_box("Show me")
  if is_touched {
    for _ in 0..2 {
      tab.finger_down(css("html"), box.x + 20.0, box.y + 10.0)
      tab.finger_up()
      wait(150ms)
    }
  } else {
    tab.double_click("Show me")
  }

  wait(1s)
  expect tab.is_visible("Stop") and place(tab) == "Tap 0 of 0" and tab.address() == berg
}

test "a double click on a key deals twice" {
  tab = open(berg, screen: laptop)
  tab.double_click("Main hand: 1 card, octave 4")
  expect heard() == ["G4", "B♭4"]
}

fn click_at(tab: BrowserTab, x: F64, y: F64) {
  tab.point_at(css("html"), x, y)
  tab.pointer_down()
  tab.pointer_up()
}

test "a press where a button has gone deals if it's over half a second later, or 40 pixels away" {
  set_time_limit(120s)
  (pause, offset, deals) = each((480ms, 38.0, false), (520ms, 0.0, true), (0ms, 42.0, true))
  tab = open(berg, screen: laptop)
  box = tab.bounding_box("Show me")
  click_at(tab, box.x + 20.0, box.y + 10.0)
  wait(pause)
  click_at(tab, box.x + 20.0 + offset, box.y + 10.0)
  expect place(tab) == if deals { "Tap 1 of 1" } else { "Tap 0 of 0" }
}

test "a button that stays works at each quick tap, and the paper beside it deals at once" {
  tab = open(eight_taps, screen: phone)
  box = tab.bounding_box("Back a tap")
  for offset in [-5.0, -5.0, 20.0] {
    tab.finger_down(css("html"), box.x + box.width + offset, box.y + box.height - 10.0)
    tab.finger_up()
  }

  expect place(tab) == "Tap 7 of 7" and heard().size == 1
}

test "a double click opens a dialog, and one outside it just closes it" {
  tab = open(berg, screen: laptop)
  key = tab.bounding_box("Main hand: 6 cards, octave 4")
  tab.double_click("Arrange")
  expect tab.count(css("dialog")) == 1
  dialog = tab.bounding_box(css("dialog"))
  tab.point_at(css("dialog"), key.x + 20.0 - dialog.x, key.y + 20.0 - dialog.y)
  tab.double_click(css("dialog"))
  expect tab.count(css("dialog")) == 0 and heard().is_empty()
}

test "on a phone, Close works at once, and a double click on it doesn't save the file that's under it" {
  tab = open(eight_taps, screen: phone)
  save = tab.bounding_box("Save as MIDI")
  tab.click("How to play")
  expect tab.bounding_box("Close").overlaps(save)
  tab.double_click("Close")
  expect tab.count(css("dialog")) == 0 and tab.downloads().is_empty()
}
