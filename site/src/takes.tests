import test_tabs { css, open_tab, wait }
import ./audio/speaker { Speaker }
import ./helpers {
  Silence, berg, berg_cards, cards, deal, eight_taps, headings, heard, open, place, play, saved,
  schoenberg, step_back,
}

with test_tabs, Speaker = Silence {}

test "a shuffle starts a new piece, and Undo brings the old one back even after another" {
  tab = open_tab(berg)
  deal(tab, 3)
  tab.click("Shuffle")
  expect cards(tab) != berg_cards and cards(tab, ".dealt") == ""
  expect tab.count(css(".chord")) == 0
  tab.click("Shuffle")
  tab.click("Undo")
  expect cards(tab) == berg_cards and cards(tab, ".dealt") == "G B♭ D"
}

test "an Undo can itself be undone, if the new deck had been played" {
  tab = open_tab(berg)
  deal(tab, 1)
  tab.click("Shuffle")
  deal(tab, 4)
  dealt = cards(tab, ".dealt")
  tab.click("Undo")
  tab.click("Undo")
  expect cards(tab, ".dealt") == dealt
}

test "a piece that was shuffled away can still be had once its Undo has gone" {
  tab = open(berg)
  deal(tab, 3)
  tab.press("shift+s")
  wait(11s)
  expect not tab.is_visible("Undo")
  tab.back()
  expect cards(tab) == berg_cards and cards(tab, ".dealt") == "G B♭ D"
}

test "a deck that was arranged has an Undo, even before it's played" {
  tab = open_tab("/")
  tab.click("Arrange")
  tab.click(css(".famous button", showing: "Berg"))
  tab.click("Start with this deck")
  tab.click("Shuffle")
  tab.click("Undo")
  expect cards(tab) == berg_cards
}

test "each shuffle gives another deck, and one that wasn't played leaves nothing to go back to" {
  tab = open_tab(berg)
  var decks = Set<Text>()
  for _ in 0..4 {
    tab.click("Shuffle")
    decks.add(cards(tab))
  }

  expect decks.size == 4 and tab.count(css("button", text: "Undo")) == 1
  tab.back()
  expect cards(tab) == berg_cards
}

test "a shuffle at an earlier place keeps the whole piece for Undo" {
  tab = open(eight_taps)
  play(tab, "[ [ shift+s")
  expect place(tab) == "Tap 0 of 0"
  tab.click("Undo")
  expect place(tab) == "Tap 8 of 8"
}

test "a shuffle keeps Spread chords that was only being tried, and its Undo forgets that" {
  tab = open(eight_taps)
  step_back(tab, 5)
  tab.click("Spread chords")
  tab.click("Shuffle")
  expect place(tab) == "Tap 0 of 0" and tab.is_checked("Spread chords")
  tab.click("Undo")
  wait(500ms)
  expect place(tab) == "Tap 8 of 8" and not tab.is_checked("Spread chords")
  expect tab.address() == eight_taps
}

test "after several taps are replaced, Undo or Back brings back the old take" {
  set_time_limit(120s)
  is_reloaded = each(true, false)
  tab = open(eight_taps)
  old_take = saved(tab)
  step_back(tab, 4)
  tab.press("p")
  expect tab.is_visible("Dropped 4 taps.") and saved(tab).size == 5
  if is_reloaded {
    tab.reload()
    tab.back()
  } else {
    tab.click("Undo")
  }

  expect place(tab) == "Tap 8 of 8" and saved(tab) == old_take and tab.address() == eight_taps
  expect old_take[3].ends_with(" 3000-5500")
  if is_reloaded { tab.forward() } else { tab.back() }
  expect place(tab) == "Tap 5 of 5"
}

test "dropping one tap gives no notice and no entry in the history, and dropping two gives both" {
  set_time_limit(120s)
  (taps, is_played) = (each(1, 2), each(true, false))
  tab = open(schoenberg)
  tab.visit(eight_taps)
  step_back(tab, taps)
  if is_played { tab.press("h") } else { tab.click("End here") }
  expect tab.texts(css(".toast")) == if taps == 1 { [] } else { ["Dropped 2 taps. Undo F8 ×"] }
  expect saved(tab).size == 8 - taps + if is_played { 1 } else { 0 }
  tab.back()
  expect place(tab) == if taps == 1 { "Tap 0 of 0" } else { "Tap 8 of 8" }
}

test "End here is for an earlier place, and can empty the piece" {
  set_time_limit(120s)
  tab = open(eight_taps)
  expect tab.is_disabled("End here")
  step_back(tab, 1)
  tab.click("End here")
  expect place(tab) == "Tap 7 of 7" and headings(tab) == ["Pass 3 Reversed, up 6 0 of 12 dealt"]
  expect tab.is_disabled("End here")
  play(tab, "[ [")
  tab.click("End here")
  wait(500ms)
  expect place(tab) == "Tap 0 of 0" and tab.address() == berg
  tab.click("Undo")
  expect place(tab) == "Tap 7 of 7" and saved(tab).size == 7 and heard().is_empty()
}

test "End here ends a held chord and keeps what's on show, and playing on takes its own time" {
  set_time_limit(120s)
  (pause, start) = each((1s, 5000), (9s, 6000))
  tab = open(eight_taps)
  step_back(tab, 4)
  tab.click("Spread chords")
  wait(5s)
  tab.click("End here")
  wait(pause)
  tab.press("k")
  expect saved(tab)[3..] == ["F2 D2 B♭2 F♯2 E♭2 C2 3000-4000", "A♭4 E5 C♯6 {start}-{start}"]
}
