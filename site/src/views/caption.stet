// What's written over the roll: how to begin, how far a playback has got, or what a tap would drop.
import icons { Icon }
import ../playback
import ../session

pub view Caption() {
  if playback.is_playing {
    <p class="time" role="timer">
      "{clock(min(playback.playhead, playback.length))} of {clock(playback.length)}"
    </p>
  } else if playback.shows_earlier_place {
    later = session.piece.chords.size - session.place
    <p class="replacing" role="status">
      "Playing will replace {later.with_noun("later tap", "later taps")}."
    </p>
  } else if session.piece.chords.is_empty() {
    <Welcome/>
  }
}

view Welcome() {
  <div class="welcome">
    <p>"The deck chooses the notes. " <span>"You choose the rest."</span></p>
    <p>
      "Tap the keys to deal. Tap "
      <b>"higher"</b>
      " for a higher octave, and "
      <b>"further right"</b>
      " for a bigger chord. Hold a key to let it ring."
    </p>
    <button class="primary" on.click={playback.show_study()}>
      <Icon name={icons.sparkles}/>
      "Show me"
    </button>
  </div>
}

fn clock(milliseconds: Int) -> Text {
  seconds = milliseconds / 1000
  "{seconds / 60}:{(seconds % 60).zero_pad(2)}"
}

expect clock(999) == "0:00" and clock(65_000) == "1:05"
