import test_tabs { open_tab }
import ../audio/speaker { Speaker }
import ../helpers { Silence, berg }

with test_tabs, Speaker = Silence {}

test "a button's tip gives its keys, or when a greyed deck button works" {
  tab = open_tab(berg)
  expect tab.attribute("Raise the deck", "data-tip") == "Raise the deck (↑)"
  expect tab.attribute("Lower the deck", "data-tip") == "Lower the deck (↓)"
  tab.press("h")
  expect tab.attribute("Raise the deck", "data-tip") == "Raise the deck before a pass begins"
  for (button, keys) in [
    ("Back a pass", "["),
    ("Back a tap", "Backspace"),
    ("Forward a tap", "Shift+Backspace"),
    ("Forward a pass", "]"),
  ] {
    expect tab.attribute(button, "data-tip") == "{button} ({keys})"
  }
}
