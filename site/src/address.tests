import random
import test_tabs { BrowserTab, css, open_tab, wait }
import ./audio/speaker { Speaker }
import ./helpers {
  Silence, berg, cards, deal, eight_taps, headings, heard, open, piece_in_address, place, play,
  schoenberg,
}
import ./rules/pitch

with test_tabs, Speaker = Silence {}

test "a reload keeps the deck and what was played, and sounds none of it" {
  tab = open_tab("/")
  deal(tab, 4)
  (deck, dealt) = (cards(tab), cards(tab, ".dealt"))
  wait(1s)
  tab.reload()
  expect cards(tab) == deck and cards(tab, ".dealt") == dealt
  expect tab.count(css(".chord")) == 1 and heard().size == 1
}

test "a copied link has even the latest tap, and a friend can go on from there" {
  tab = open_tab(berg)
  deal(tab, 3)
  tab.click("Copy link")
  (_, fragment) = (tab.copied() else "").cut('#')
  expect tab.copied()?.starts_with("http") == true
  friend = open_tab("/#{fragment else ""}", browser: "friend")
  expect cards(friend, ".dealt") == "G B♭ D"
  deal(friend, 1)
  expect heard() == ["G4 B♭4 D4", "F♯4"]
}

test "a damaged link is reported, and leaves a deck to play" {
  tab = open_tab("/#777777777777")
  expect tab.is_visible("That link is damaged, so it couldn't be opened.")
  expect Set.of(tab.texts(css(".deck li"))).size == 12
}

test "saving the piece disturbs neither the focus nor a key that's held" {
  tab = open_tab(berg)
  tab.hover("Main hand: 1 card, octave 4")
  tab.pointer_down()
  wait(2s)
  expect tab.address() != berg
  expect tab.count(css(".down")) == 1 and tab.is_focused("Main hand: 1 card, octave 4")
}

test "a link with music in it offers to play, and one with only a deck doesn't" {
  expect not open_tab(berg).is_visible("Play it")
  tab = open_tab("{berg}GAAAGQH0")
  tab.click("Play it")
  expect heard() == ["G4 B♭4 D4"]
}

test "going to another link in the same tab, and straight back, loses nothing" {
  tab = open_tab(berg)
  deal(tab, 2)
  wait(1s)
  tab.visit(schoenberg)
  expect cards(tab).starts_with("B♭ F C")
  tab.back()
  wait(1s)
  expect cards(tab, ".dealt") == "G B♭"
}

test "an Undo is saved, even to a piece with the same deck and as many steps" {
  tab = open_tab(berg)
  deal(tab, 1)
  tab.click("Arrange")
  tab.click("Start with this deck")
  deal(tab, 3)
  wait(1s)
  tab.click("Undo")
  wait(1s)
  tab.reload()
  expect cards(tab, ".dealt") == "G"
}

test "a reload in the middle of steady playing keeps what was played" {
  tab = open(berg)
  for _ in 0..10 {
    tab.press("h")
    wait(300ms)
  }

  tab.reload()
  expect tab.count(css(".chord")) >= 9
}

// A run in Chromium takes seconds, so this draws a few long cases instead of hundreds.
test "whatever the rhythm, each chord is in the address within half a second" {
  set_time_limit(120s)
  longest_gap = each(50, 350, 900)
  tab = open(berg)
  var generator = random.new(longest_gap), struck_at = List<Int>(), now = 0
  for _ in 0..24 {
    tab.press(["h", "p", "shift+p", "right"][generator.below(4)])
    if heard().size > struck_at.size { struck_at.push(now) }
    gap = generator.below(longest_gap)
    wait(Duration.from_ms(gap))
    now += gap
    chords = piece_in_address(tab).chords.map(chord => chord.pitches.map(pitch.name).join(" "))
    expect chords.size >= struck_at.count(time => time <= now - 500)
    expect chords == heard()[..chords.size]
  }
}

// The ways to put one piece in another's place.
type Exit = shuffle | arrange | undo | link

fn leave(tab: BrowserTab, exit: Exit) {
  match exit {
    :shuffle => tab.press("shift+s")
    :arrange => {
      tab.click("Arrange")
      tab.click(css(".famous button", showing: "Webern"))
      tab.click("Start with this deck")
    }
    :undo => tab.click("Undo")
    :link => {
      wait(500ms)
      tab.visit("{berg}GAAAGQH0")
    }
  }
}

fn on_show(tab: BrowserTab) -> (Text, Int) { (cards(tab), tab.count(css(".chord"))) }

test "however a piece that was played or arranged is replaced, Back returns to it" {
  set_time_limit(120s)
  exit = each(Exit.all)
  is_played = each(true, false)
  tab = open(schoenberg)
  tab.press("h")
  first = on_show(tab)
  tab.click("Arrange")
  tab.click(css(".famous button", showing: "Dallapiccola"))
  tab.click("Start with this deck")
  if is_played { play(tab, "h k u") }

  second = on_show(tab)
  leave(tab, exit)
  third = on_show(tab)
  wait(1s)
  tab.reload()
  for earlier in [second, first] {
    tab.back()
    expect on_show(tab) == earlier
  }

  for later in [second, third] {
    tab.forward()
    expect on_show(tab) == later
  }
}

test "the offer to play a link's piece goes when that piece does" {
  tab = open_tab("{berg}GAAAGQH0")
  expect tab.is_visible("Play it")
  tab.press("shift+s")
  expect not tab.is_visible("Play it")
}

test "however the piece is replaced, \"Play it\" is offered once, and only for a link's" {
  exit = each(Exit.all)
  tab = open_tab(berg)
  tab.press("h")
  tab.press("shift+s")
  tab.visit("{schoenberg}GAAAGQH0")
  expect tab.count(css("button", text: "Play it")) == 1
  leave(tab, exit)
  expect tab.count(css("button", text: "Play it")) == if exit == :link { 1 } else { 0 }
}

test "a damaged link gives way to the address of the piece on show" {
  tab = open(eight_taps)
  tab.visit("/#7a269048b133")
  wait(500ms)
  expect tab.is_visible("That link is damaged, so it couldn't be opened.")
  expect place(tab) == "Tap 8 of 8" and tab.address() == eight_taps
}

test "a link that was cut short opens as a shorter piece" {
  tab = open(eight_taps[.."/#".size + 58])
  expect place(tab) == "Tap 6 of 6" and headings(tab) == ["Pass 2 Flipped, up 10 9 of 12 dealt"]
}
