import test_tabs { css, open_tab }
import ./audio/speaker { Speaker }
import ./helpers { Silence, berg, cards, deal, heard, open, place, play }

with test_tabs, Speaker = Silence {}

test "the letter on each key plays that key" {
  tab = open_tab(berg)
  expect tab.texts(css(".letter")).join("") == "67890YUIOPHJKL;NM,./ZXCVB"
  play(tab, "h u z 6")
  expect heard() == ["G4", "B♭5 D5", "F♯2", "A6"]
}

test "the keys that aren't letters play the keys that they're printed on" {
  tab = open_tab(berg)
  for key in [";", ",", ".", "/"] {
    tab.key_down(key)
    expect tab.texts(css(".down .letter")) == [key]
    tab.key_up(key)
  }
}

test "the browser's own shortcuts deal nothing, and nor do keys in a dialog" {
  tab = open_tab(berg)
  tab.press("ctrl+h")
  tab.press("?")
  expect tab.is_visible("Add a second hand")
  tab.press("h")
  tab.click("Close")
  expect heard().is_empty() and not tab.is_visible("Add a second hand")
}

test "with two hands, every key of both pads has a letter" {
  tab = open_tab(berg)
  tab.press("shift+p")
  expect tab.count(css(".keys button")) == 50 and tab.count(css(".letter")) == 50
}

test "with two hands, Shift plays the octave that each one's half of the keyboard lacks" {
  tab = open_tab(berg)
  tab.press("shift+p")
  expect tab.texts(css(".pad:first-child .letter"))[..5].join("") == "⇧6⇧7⇧8⇧9⇧0"
  expect tab.texts(css(".pad:last-child .letter"))[20..].join("") == "⇧Z⇧X⇧C⇧V⇧B"
  play(tab, "shift+x z shift+6 6 shift+h")
  expect heard() == ["G2 B♭2", "F2", "E♭6", "D6", "F♯4"]
}

test "with two hands, keys that are pressed over a bass note deal, until Shift is let go" {
  tab = open_tab(berg)
  tab.click("Reversed partner: F E♭ C♯ B A♭ E")
  for key in ["shift", "z"] { tab.key_down(key) }
  play(tab, "s h l p /")
  expect heard() == ["G2", "F3 E♭3", "B♭4", "D4 F♯4 A4 C4", "C♯5 B5 A♭5 E5", "E3 A♭3 B3 C♯3 E♭3 F3"]
  expect tab.count(css(".pad")) == 2 and tab.count(css("dialog")) == 0
  for key in ["z", "shift"] { tab.key_up(key) }
  tab.press("shift+s")
  expect tab.is_visible("Started a new piece.")
}

test "with two hands and Shift held, every key plays the one that's marked with it, or with ⇧ and it" {
  set_time_limit(120s)
  tab = open(berg)
  tab.press("shift+p")
  marks = tab.texts(css(".letter"))
  tab.key_down("shift")
  for key in "zxcvbnm,./asdfghjkl;qwertyuiop1234567890".chars {
    letter = "{key}".upper_ascii()
    tab.key_down("{key}")
    expect tab.texts(css(".down .letter"))
      == [if marks.has("⇧{letter}") { "⇧{letter}" } else { letter }]
    tab.key_up("{key}")
  }

  expect place(tab) == "Tap 40 of 40" and heard().size == 40
}

test "a command on a playing key deals only if a card was dealt during that press of Shift" {
  set_time_limit(120s)

  // Shift goes down at + and up at -. A ! is a click on a key, and a ~ is a visit to another tab.
  (before, deals) = each(
    ("h +", false),
    ("+ h", true),
    ("+ !", true),
    ("+ h backspace", true),
    ("+ h - +", false),
    ("+ h ~", false),
    ("h + l", false),
  )
  tab = open(berg)
  tab.press("shift+p")
  for step in before.words() {
    match step {
      "+" => tab.key_down("shift")
      "-" => tab.key_up("shift")
      "!" => deal(tab, 1)
      "~" => {
        tab.hide()
        tab.show()
      }
      else => tab.press(step)
    }
  }

  tab.press("s")
  expect place(tab) == if deals { "Tap 2 of 2" } else { "Tap 0 of 0" }
}

test "a bass note that's held with Shift spoils no other command" {
  tab = open(berg)
  tab.press("shift+p")
  play(tab, "; g g")
  for key in ["shift", "b"] { tab.key_down(key) }
  tab.press("up")
  expect cards(tab).starts_with("A♭ B E♭")
  play(tab, "down right right left")
  expect tab.is_visible("Chosen: Shifted, up 10") and tab.count(css(".down")) == 1
  play(tab, "[ backspace")
  expect place(tab) == "Tap 1 of 4"
  tab.press("]")
  expect place(tab) == "Tap 4 of 4"
}

test "keys go on dealing when the second hand leaves during a press of Shift" {
  tab = open(berg)
  tab.press("shift+p")
  play(tab, "; g g shift+p")
  for key in ["shift", "b"] { tab.key_down(key) }
  play(tab, "s h")
  expect tab.count(css(".pad")) == 1 and heard()[4..] == ["G3 B♭3", "D4"]
}

test "a card that's dealt with one hand counts for Shift once a second hand joins" {
  tab = open(berg)
  tab.key_down("shift")
  deal(tab, 1)
  play(tab, "p s")
  expect heard() == ["G4", "F3 E♭3"]
}

test "with one hand, Shift plays nothing, and its commands work after a click has dealt" {
  tab = open_tab(berg)
  tab.key_down("shift")
  deal(tab, 1)
  play(tab, "h z 6 up [")
  expect heard() == ["G4"] and place(tab) == "Tap 1 of 1"
  tab.press("s")
  expect tab.is_visible("Started a new piece.")
}
