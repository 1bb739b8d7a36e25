import test_tabs { wait }
import ./audio/speaker { Speaker }
import ./helpers { Silence, berg, heard, open }

with test_tabs, Speaker = Silence {}

test "a recording starts at its first note, and cuts a wait with a key held to eight seconds" {
  tab = open(berg)
  wait(3s)
  tab.key_down("h")
  wait(20s)
  tab.key_up("h")
  tab.click("Listen")
  expect tab.is_visible("0:00 of 0:08") and heard() == ["G4", "G4"]
}
