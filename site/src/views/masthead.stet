// The title, and the buttons that act on the whole piece.
import icons { Icon }
import ../address
import ../fingers
import ../playback
import ../rules/midi
import ../rules/pitch { Voicing }
import ../session
import ./arrange { Arrange }
import ./help
import ../takes

pub view Masthead() {
  var is_arranging = false

  <header class="masthead">
    <hgroup>
      <h1>"Twelve Card Piano"</h1>
      <p>"No note returns until all twelve are played."</p>
    </hgroup>
    <div class="tools" role="group" aria-label="Deck">
      <button data-tip="Start a new piece with a new deck" on.click={takes.shuffle()}>
        <Icon name={icons.shuffle}/>
        <span>"Shuffle"</span>
      </button>
      <button data-tip="Put the cards in an order of your own" on.click={@is_arranging = true}>
        <Icon name={icons.arrow_left_right}/>
        <span>"Arrange"</span>
      </button>
    </div>
    <VoicingSwitch/>
    <div class="tools" role="group" aria-label="Piece">
      <ListenButton/>
      <button
        class="icon"
        aria-label="Copy link"
        data-tip="Copy a link to this piece"
        on.click={address.copy_link()}
      >
        <Icon name={icons.link}/>
      </button>
      <button
        class="icon"
        aria-label="Save as MIDI"
        data-tip="Save as a MIDI file"
        disabled={session.piece.chords.is_empty()}
        on.click={save_midi()}
      >
        <Icon name={icons.download}/>
      </button>
      <button class="icon" aria-label="How to play" data-tip="How to play" on.click={help.open()}>
        <Icon name={icons.circle_question_mark}/>
      </button>
    </div>
  </header>
  if @is_arranging { <Arrange on.close={@is_arranging = false}/> }
}

fn save_midi() {
  // A chord that's still held has no length yet.
  fingers.lift_all()
  Files.download(Files.from_bytes("twelve-card-piano.mid", "audio/midi", midi.write(session.piece)))
}

view VoicingSwitch() {
  <label data-tip="Stack each chord upward, instead of inside one octave">
    <input
      type="checkbox"
      role="switch"
      checked={session.here.voicing == :spread}
      on.change={session.set_voicing(if checked { Voicing.spread } else { Voicing.close })}
    />
    "Spread chords"
  </label>
}

view ListenButton() {
  live has_music = playback.is_playing or not session.piece.chords.is_empty()

  <button
    class="listen"
    class.primary={@has_music}
    disabled={not @has_music}
    on.click={playback.listen_or_stop()}
  >
    <Icon name={if playback.is_playing { icons.square } else { icons.play }}/>
    if playback.is_playing { "Stop" } else { "Listen" }
  </button>
}
