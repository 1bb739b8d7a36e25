import test_tabs { css, wait }
import ../helpers { berg, cards, open, play }

// The other page tests put a silent speaker in this one's place.
test "the browser's own audio takes held, repeated and stopped chords without a fault"
    with test_tabs {
  set_time_limit(120s)
  tab = open(berg)
  tab.key_down("z")
  play(tab, "0 h h")
  wait(5s)
  tab.key_up("z")
  tab.click("Listen")
  tab.click("Stop")
  expect cards(tab, ".dealt") == "G B♭ D F♯ A C E A♭ B"
  expect tab.count(css(".toast, [role=alert]:not(:empty)")) == 0
}
