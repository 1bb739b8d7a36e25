// What the page tests share.
import test_tabs { BoundingBox, BrowserTab, css, open_blank_tab, wait }
import ./audio/speaker { Speaker }
import ./rules/examples
import ./rules/midi
import ./rules/piece { Key, Piece }
import ./rules/pitch { Pitch }

// rules/examples.tests says what these four hold.
pub const berg = "/#{examples.berg_link}"
pub const schoenberg = "/#{examples.schoenberg_link}"
pub const webern = "/#{examples.webern_link}"
pub const eight_taps = "/#{examples.eight_taps_link}"

pub const berg_cards = "G B♭ D F♯ A C E A♭ B C♯ E♭ F"

// These are from before picks followed their tiles. The first pins Flipped at the ninth card, and
// the second goes on for two more taps, into the next pass.
pub const old_pick = "{berg}NgAANwHbGAATGQFhfAAA"
pub const old_piece = "{old_pick}GAKTGQFhGAAgGQE4"

// A screen is a touch screen unless it says otherwise, since Stet's look gives those larger
// controls. Its animations are off, so that what's measured is at rest.
pub data Screen { width: Int, height: Int, is_touched: Bool = true, is_animated: Bool = false }

pub const phone = Screen { width: 390, height: 664 }
pub const tablet = Screen { width: 1024, height: 768 }

// Opens a tab that draws only two frames a second, which keeps a long test quick.
pub fn open(address: Str, screen: Screen? = none) -> BrowserTab {
  tab = open_blank_tab()
  if screen?.is_touched == true { tab.add_touch_screen() }
  tab.visit(address)
  tab.set_frame_rate(2)
  if screen is some(Screen { width, height, is_animated, .. }) {
    tab.set_reduced_motion(not is_animated)
    tab.resize(width, height)
  }

  tab
}

// Presses each of the keys, such as "h k [", in turn.
pub fn play(tab: BrowserTab, keys: Str) {
  for key in keys.words() { tab.press(key) }
}

pub fn step_back(tab: BrowserTab, taps: Int) { play(tab, "backspace ".repeat(taps)) }

// Such as "Tap 4 of 8".
pub fn place(tab: BrowserTab) -> Text { tab.texts(css(".place")).join("|") }

pub fn deal(tab: BrowserTab, count: Int, octave: Int = 4, hand: Str = "Main") {
  tab.click("{hand} hand: {count.with_noun("card", "cards")}, octave {octave}")
}

// The names on the cards that match, such as "G B♭ D".
pub fn cards(tab: BrowserTab, which: Str = "", hand: Str = "main") -> Text {
  tab.texts(css(".deck.{hand}-hand li{which}")).join(" ")
}

// Such as "Pass 1 Original 9 of 12 dealt", for each hand.
pub fn headings(tab: BrowserTab) -> List<Text> { tab.texts(css(".deck h2")) }

// The title of any offer that's marked, and then what's said to be chosen.
pub fn marked(tab: BrowserTab) -> List<Text> {
  tab.texts(css(".offers [aria-pressed=true] strong")) + tab.texts(css(".chosen"))
}

pub fn midi_file(tab: BrowserTab) -> List<u8> {
  tab.click("Save as MIDI")
  tab.downloads().last()?.body else panic("a file was saved")
}

// The piece that a reload would open now.
pub fn piece_in_address(tab: BrowserTab) -> Piece {
  examples.piece_in(tab.address().cut('#').1 else "")
}

// The chords that are in the address once it has caught up, such as "G4 B♭4 0-400". The MIDI file
// has to be of the same piece.
pub fn saved(tab: BrowserTab) -> List<Text> {
  wait(500ms)
  kept = piece_in_address(tab)
  expect midi_file(tab) == midi.write(kept)
  kept.chords.map(it => "{it.pitches.map(pitch.name).join(" ")} {it.start}-{it.end else -1}")
}

// Layout rounds, so half a pixel doesn't count.
pub fn is_inside(box: BoundingBox, frame: BoundingBox) -> Bool {
  box.x > frame.x - 0.5
    and box.y > frame.y - 0.5
    and box.x + box.width < frame.x + frame.width + 0.5
    and box.y + box.height < frame.y + frame.height + 0.5
}

pub data Silence {}

pub Silence is Speaker {
  fn strike(self, _key: Key, _pitches: [Pitch]) {}
  fn damp(self, _key: Key) {}
}

// Each chord that has been sent to the speaker, such as "G4 B♭4".
pub fn heard() -> List<Text> {
  Speaker.strike.calls.map(call => call.args.pitches.map(pitch.name).join(" "))
}
