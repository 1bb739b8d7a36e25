import codec
import sha256
import test_tabs { BrowserTab, css, wait }
import ../audio/speaker { Speaker }
import ../helpers {
  Silence, berg, cards, deal, eight_taps, headings, heard, marked, midi_file, old_pick, open, place,
  play, saved,
}

with test_tabs, Speaker = Silence {}

const buttons: List<Text> = ["Raise the deck", "Lower the deck"]

fn count_greyed(tab: BrowserTab) -> Int {
  buttons.count(button => tab.attribute(button, "aria-disabled") == "true")
}

// The main deck's name and cards.
fn laid_out(tab: BrowserTab) -> Text { "{tab.texts(css(".deck h2 span"))[0]}: {cards(tab)}" }

const original = "Original: G B♭ D F♯ A C E A♭ B C♯ E♭ F"

test "the arrows and the buttons move the cards in silence, and make no tap" {
  tab = open(berg)
  play(tab, "up up")
  expect headings(tab) == ["Pass 1 Shifted, up 2 0 of 12 dealt"] and count_greyed(tab) == 0
  expect cards(tab) == "A C E A♭ B D F♯ B♭ C♯ E♭ F G"
  for _ in 0..3 { tab.click("Lower the deck") }
  expect laid_out(tab) == "Shifted, up 11: F♯ A C♯ F A♭ B E♭ G B♭ C D E"
  expect not tab.is_visible("Keep the same deck")
  tab.click("Raise the deck")
  expect laid_out(tab) == original and place(tab) == "Tap 0 of 0" and heard().is_empty()
}

test "a raised deck is dealt, comes round again, and is in the address and the MIDI file" {
  set_time_limit(120s)
  tab = open(berg)
  play(tab, "up up ; ;")
  chords: List<Text> = ["A4 C4 E4 A♭4 B4 D4", "F♯4 B♭4 C♯4 E♭4 F4 G4"]
  expect heard() == chords and headings(tab) == ["Pass 2 Shifted, up 2 0 of 12 dealt"]
  expect tab.texts(css(".strip button")) == ["Pass 1 Shifted, up 2", "Pass 2 Shifted, up 2"]
  expect tab.texts(css(".offers strong"))[2] == "Reversed, up 2"
  wait(500ms)
  tab.reload()
  tab.click("Listen")
  wait(2s)
  expect heard() == chords + chords and saved(tab) == chords.map(chord => "{chord} 0-0")
}

test "moving the deck takes back a pick, and a tile or Keep the same deck replaces it" {
  set_time_limit(120s)
  tab = open(berg)
  play(tab, "; ;")
  offers = tab.texts(css(".offers button"))
  tab.click(css(".offers button", showing: "Flipped, up 10"))
  expect marked(tab) == ["Flipped, up 10", "Chosen: Flipped, up 10"]
  tab.click("Raise the deck")
  expect laid_out(tab) == "Flipped, up 11: F♯ E♭ B G E C♯ A F D C B♭ A♭"
  expect marked(tab) == [] and tab.texts(css(".offers button")) == offers
  tab.click("Raise the deck")
  expect tab.texts(css(".strip button")) == ["Pass 1 Original", "Pass 2 Flipped"]
  tab.click("Reversed: F E♭ C♯ B A♭ E C A F♯ D B♭ G")
  expect marked(tab) == ["Reversed", "Chosen: Reversed"]
  tab.click("Lower the deck")
  expect laid_out(tab) == "Reversed, up 11: E D C B♭ G E♭ B A♭ F C♯ A F♯" and marked(tab) == []
  tab.click("Keep the same deck")
  expect laid_out(tab) == original and not tab.is_visible("Keep the same deck")
  expect tab.texts(css(".strip button")) == ["Pass 1 Original", "Pass 2 Original"]
}

test "a partner changes to match, and its tile stays marked" {
  tab = open(berg)
  tab.click(css(".partners button", showing: "reversed"))
  tab.click("Raise the deck")
  expect laid_out(tab) == "Shifted, up 1: A♭ B E♭ G B♭ C♯ F A C D E F♯"
  expect headings(tab)[1] == "Partner Reversed, up 1 0 of 12 dealt"
  expect cards(tab, hand: "second") == "F♯ E D C A F C♯ B♭ G E♭ B A♭"
  expect tab.texts(css(".partners [aria-pressed=true] .notes > span")).join(" ") == "F♯ E D C A F"
}

test "at an earlier place, a lowered deck is forgotten by a step, and kept by a tap" {
  set_time_limit(120s)
  tab = open(eight_taps)
  earlier = saved(tab)[..3]
  expect count_greyed(tab) == 2
  tab.click(css(".strip button", showing: "Pass 2"))
  tab.click("Lower the deck")
  wait(1s)
  expect laid_out(tab) == "Flipped, up 9: E C♯ A F D B G E♭ C B♭ A♭ F♯"
  expect tab.address() == eight_taps
  play(tab, "shift+backspace backspace")
  expect headings(tab) == ["Pass 2 Flipped, up 10 0 of 12 dealt"]
  tab.click("Lower the deck")
  tab.press("k")
  expect place(tab) == "Tap 4 of 4" and saved(tab) == earlier + ["E4 C♯4 A4 3000-3000"]
}

// The digest came from the program as it was before decks could be moved.
test "during Listen the deck can't be moved, and an old link keeps its MIDI file" {
  set_time_limit(120s)
  tab = open(eight_taps)
  play(tab, each("", "[ ["))
  tab.click("Listen")
  for _ in 0..4 {
    before = laid_out(tab)
    tab.press("up")
    expect count_greyed(tab) == 2 and laid_out(tab) == before and tab.is_visible("Stop")
    wait(1250ms)
  }

  wait(5s)
  expect tab.is_visible("Listen") and tab.address() == eight_taps
  expect codec.hex(sha256.sha256(midi_file(tab))[..8]) == "338f4a8e10c0b16d"
}

test "a playback leaves alone a deck that could be moved before it and after" {
  (keys, button) = each(("", "Show me"), ("; ;", "Listen"))
  tab = open(berg)
  play(tab, keys)
  tab.click(button)
  tab.press("down")
  expect count_greyed(tab) == 2
  tab.click("Stop")
  expect laid_out(tab) == original and count_greyed(tab) == 0
}

test "once either hand has dealt a card of the pass, the buttons and their keys do nothing" {
  set_time_limit(120s)
  tab = open(berg)
  play(tab, each("h", "shift+p a", "; k right"))
  wait(500ms)
  before = (tab.address(), marked(tab))
  play(tab, "up down down")
  tab.press_in("Raise the deck", "enter")
  wait(500ms)
  expect count_greyed(tab) == 2 and laid_out(tab) == original
  expect (tab.address(), marked(tab)) == before
}

test "moving the deck takes no time, and leaves a held chord ringing" {
  tab = open(berg)
  deal(tab, 6)
  tab.key_down(";")
  wait(1s)
  tab.key_down("up")
  tab.key_repeat("up")
  tab.key_up("up")
  wait(500ms)
  tab.key_up(";")
  wait(1s)
  tab.press("up")
  wait(500ms)
  tab.press("h")
  expect saved(tab)[1..] == ["E4 A♭4 B4 C♯4 E♭4 F4 0-1500", "A4 3000-3000"]
}

test "a button keeps the focus when a tap greys it, and the key that's held comes up" {
  tab = open(berg)
  tab.click("Raise the deck")
  tab.press("h")
  expect heard() == ["A♭4"] and tab.count(css(".down")) == 0 and tab.is_focused("Raise the deck")
}

test "moving the deck takes back an old link's pinned pick, and a reload doesn't bring it back" {
  tab = open(old_pick)
  deal(tab, 3)
  expect headings(tab) == ["Pass 2 Flipped, up 4 0 of 12 dealt"]
  expect marked(tab) == ["Chosen: Flipped, up 4"]
  tab.press("up")
  for _ in 0..2 {
    expect laid_out(tab) == "Flipped, up 5: C A F C♯ B♭ G E♭ B A♭ F♯ E D" and marked(tab) == []
    wait(500ms)
    tab.reload()
  }

  tab.click("Keep the same deck")
  expect laid_out(tab) == original
}
