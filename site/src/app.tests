// The page as a whole. Each of its parts has tests beside its own file.
import test_tabs { css, open_tab }
import ./helpers { Silence, cards, deal, headings }

with test_tabs, Speaker = Silence {}

test "the page opens on twelve different cards, and taps deal them from the left" {
  tab = open_tab("/")
  names = tab.texts(css(".deck li"))
  expect Set.of(names).size == 12 and cards(tab, ".dealt") == ""
  deal(tab, 1)
  deal(tab, 3)
  expect cards(tab, ".dealt") == names[..4].join(" ")
  expect cards(tab, ".next") == names[4]
  expect headings(tab) == ["Pass 1 Original 4 of 12 dealt"]
}

test "the same deck is laid out again after its twelfth card" {
  tab = open_tab("/")
  before = cards(tab)
  deal(tab, 4)
  deal(tab, 6)
  deal(tab, 6)
  expect cards(tab) == before
  expect headings(tab) == ["Pass 2 Original 0 of 12 dealt"]
}

test "random use never breaks the page" {
  set_time_limit(120s)
  tab = open_tab("/")
  tab.set_frame_rate(5)
  tab.run_random_steps(60)
}
