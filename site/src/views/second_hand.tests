import test_tabs { BrowserTab, css, open_tab }
import ../audio/speaker { Speaker }
import ../helpers { Silence, berg, cards, deal, headings, heard, open, play, schoenberg, webern }

with test_tabs, Speaker = Silence {}

const flipped = "Flipped partner: E♭ A♭ C♯ D E G"
const reversed = "Reversed partner: E D A♭ G E♭ C♯"

fn duet() -> BrowserTab {
  tab = open_tab(schoenberg)
  tab.click(flipped)
  tab
}

test "only decks that share none of the first six notes are offered" {
  tab = open_tab(schoenberg)
  expect tab.texts(css(".partners strong")) == ["Main deck, flipped", "Main deck, reversed"]
  expect tab.texts(css(".partners .notes > span")).join(" ") == "E♭ A♭ C♯ D E G E D A♭ G E♭ C♯"
  expect tab.count(css(".pad")) == 1
}

test "the second hand deals from its own deck, and the dial shows who played what" {
  tab = duet()
  expect cards(tab, hand: "second") == "E♭ A♭ C♯ D E G C B♭ F♯ F B A"
  deal(tab, 3, octave: 2, hand: "Second")
  deal(tab, 1)
  expect tab.texts(css(".partners [aria-pressed=true] strong")) == ["Main deck, flipped"]
  expect headings(tab) == ["Pass 1 Original 1 of 12 dealt", "Partner Flipped, up 5 3 of 12 dealt"]
  expect heard() == ["E♭2 A♭2 C♯2", "B♭4"]
  expect tab.texts(css(".pip.second-hand")) == ["C♯", "E♭", "A♭"]
  expect tab.texts(css(".pip.main-hand")) == ["B♭"]
  expect tab.texts(css(".chord.second-hand text")) == ["C♯", "E♭", "A♭"]
}

test "a hand that's ahead says so, and plays the missing notes before its own seventh" {
  tab = duet()
  deal(tab, 6)
  expect tab.texts(css(".pad h2")) == ["Second hand", "Helping the second hand catch up"]
  deal(tab, 6)
  expect tab.texts(css(".pad h2")) == ["Second hand", "Main hand"]
  expect tab.count(css(".pip.main-hand, .pip.second-hand")) == 0
  deal(tab, 1)
  expect heard()[1..] == ["E♭4 A♭4 C♯4 D4 E4 G4", "C♯4"]
  expect tab.texts(css(".pip.main-hand")) == ["C♯"]
}

test "a second hand that's asked for late joins at the next pass" {
  tab = open_tab(schoenberg)
  deal(tab, 6)
  deal(tab, 1)
  tab.click(reversed)
  expect tab.is_visible("Joins at the next pass.") and tab.count(css(".pad")) == 1
  deal(tab, 6)
  expect cards(tab, hand: "second") == "E D A♭ G E♭ C♯ F♯ A B C F B♭"
}

test "a second hand that has begun finishes its deck before it changes or leaves" {
  tab = duet()
  deal(tab, 1, hand: "Second")
  tab.click(reversed)
  expect tab.is_visible("Changes at the next pass.")
  tab.click("Play alone")
  expect tab.is_visible("Leaves after this pass.") and tab.count(css(".pad")) == 2
  for _ in 0..4 { deal(tab, 6) }
  expect tab.count(css(".pad")) == 1 and tab.count(css(".deck")) == 1
}

test "each tile shows the six cards that it lays out and plays, also after a change of deck" {
  tab = open_tab(webern)
  for _ in 0..2 { deal(tab, 6) }
  tab.click(css(".offers button:nth-child(4)"))
  first_six = ":nth-child(-n + 6)"
  var shown = ""
  for position in 1..=4 {
    tile = ".partners button:nth-child({position})"
    shown = tab.texts(css("{tile} .notes > span")).join(" ")
    tab.click(css(tile))
    expect cards(tab, first_six, hand: "second") == shown
    expect Set.of(tab.texts(css(".deck li{first_six}"))).size == 12
  }

  deal(tab, 6, hand: "Second")
  expect heard().last()?.replace("4", "") == shown
}

test "tapping the partner's cards deals from the partner" {
  tab = duet()
  tab.click(css(".deck.second-hand li:nth-child(5)"))
  expect heard() == ["E♭4"] and cards(tab, ".dealt") == ""
}

test "every key of each pad deals what it says, from its own hand's deck" {
  set_time_limit(120s)
  tab = duet()
  tab.set_frame_rate(2)
  decks = ["B♭ F C B A F♯ C♯ E♭ G A♭ D E", "E♭ A♭ C♯ D E G C B♭ F♯ F B A"]
  var wanted = List<Text>(), position = 0

  // These counts fill each half exactly, so no handful is cut short.
  for octave in 2..=6 {
    for count in [6, 4, 2, 3, 2, 1] {
      for i, hand in ["Main", "Second"] {
        deal(tab, count, octave: octave, hand: hand)
        notes = decks[i].split(' ').list()[position..position + count]
        wanted.push(notes.map(name => "{name}{octave}").join(" "))
      }

      position = (position + count) % 12
    }
  }

  expect heard() == wanted
}

const warning = "Its notes will change to fit the next deck."

test "a late partner's tile shows the partner of the deck in play, and says that it will change" {
  tab = open_tab(berg)
  for count in [6, 3] { deal(tab, count) }
  tab.click(css(".offers button:first-child"))
  tab.click("Reversed partner: F E♭ C♯ B A♭ E")
  expect tab.texts(css(".partners [aria-pressed=true] .notes > span")).join(" ") == "F E♭ C♯ B A♭ E"
  expect tab.is_visible("Joins at the next pass.") and tab.is_visible(warning)
  deal(tab, 3)
  expect headings(tab)[0] == "Pass 2 Shifted, up 10 0 of 12 dealt"
  expect cards(tab) == "F A♭ C E G B♭ D F♯ A B C♯ E♭"
  expect tab.texts(css(".partners [aria-pressed=true] .notes > span")).join(" ") == "E♭ C♯ B A F♯ D"
  expect cards(tab, hand: "second").starts_with("E♭ C♯ B A F♯ D ") and not tab.is_visible(warning)
}

test "a partner's notes are said to change only while it's waiting and a deck is picked" {
  set_time_limit(120s)
  (keys, is_warned) = each(
    ("; k right", false),
    ("; k shift+p", false),
    ("; k shift+p right", true),
    // A partner that's playing stays, gives way to another, or leaves.
    ("shift+p ; ; k right", false),
    ("shift+p ; ; k right shift+p", true),
    ("shift+p ; ; k right shift+p shift+p", false),
  )
  tab = open(schoenberg)
  play(tab, keys)
  expect tab.is_visible(warning) == is_warned
}

test "a tile says that it's named from the main deck, and its row from the original" {
  tab = open_tab(schoenberg)
  for _ in 0..2 { deal(tab, 6) }
  tab.click(css(".offers button:nth-child(3)"))
  tab.click("Flipped partner: A B F F♯ B♭ C")
  expect headings(tab)[1] == "Partner Flipped and reversed, up 5 0 of 12 dealt"
  expect cards(tab, hand: "second").starts_with("A B F F♯ B♭ C ")
  expect tab.texts(css(".partners :is(strong, small)"))
    == ["Main deck, flipped", "Main deck, reversed"]
  expect tab.is_visible("A row of cards is named from the original.")
}
