// The page as a whole. Each of its parts has tests beside its own file.
import test_tabs { css, open_tab, wait }
import ./helpers { Silence, berg, berg_cards, cards, deal, headings, heard, open, play }

with test_tabs, Speaker = Silence {}

test "the page opens on twelve different cards, and taps deal them from the left" {
  tab = open_tab("/")
  names = tab.texts(css(".deck li"))
  expect Set.of(names).size == 12 and cards(tab, ".dealt") == ""
  deal(tab, 1)
  deal(tab, 3)
  expect cards(tab, ".dealt") == names[..4].join(" ")
  expect cards(tab, ".next") == names[4]
  expect headings(tab) == ["Pass 1 Original 4 of 12 dealt"]
}

test "the same deck is laid out again after its twelfth card" {
  tab = open_tab("/")
  before = cards(tab)
  deal(tab, 4)
  deal(tab, 6)
  deal(tab, 6)
  expect cards(tab) == before
  expect headings(tab) == ["Pass 2 Original 0 of 12 dealt"]
}

test "random use never breaks the page" {
  set_time_limit(120s)
  tab = open_tab("/")
  tab.set_frame_rate(5)
  tab.run_random_steps(60)
}

test "the first piece in README.md goes as it's shown there" {
  tab = open(berg)
  expect cards(tab) == berg_cards
  play(tab, "h j k i right right")
  expect tab.count(css(".offers button")) == 4 and tab.is_visible("Chosen: Flipped, up 4")
  play(tab, "k")
  played = heard()
  expect played == ["G4", "B♭4 D4", "F♯4 A4 C4", "E5 A♭5 B5", "C♯4 E♭4 F4"]
  play(tab, "shift+l")
  wait(2s)
  expect heard() == played + played and headings(tab) == ["Pass 2 Flipped, up 10 0 of 12 dealt"]
  expect cards(tab) == "F D B♭ F♯ E♭ C A♭ E C♯ B A G"
}
