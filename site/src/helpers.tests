import test_tabs { BrowserTab, css }

pub fn deal(tab: BrowserTab, count: Int, octave: Int = 4, hand: Str = "Main") {
  tab.click("{hand} hand: {count.with_noun("card", "cards")}, octave {octave}")
}

// The names on the cards that match, such as "G B♭ D".
pub fn cards(tab: BrowserTab, which: Str = "", hand: Str = "main") -> Text {
  tab.texts(css(".deck.{hand}-hand li{which}")).join(" ")
}
