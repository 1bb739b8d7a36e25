import widgets/toasts
import widgets/tooltips
import ./audio/speaker { Speaker, WebAudio }
import ./fingers
import ./keyboard
import ./playback
import ./presses
import ./recorder
import ./session
import ./takes
import ./taps
import ./views/caption { Caption }
import ./views/cards { Decks }
import ./views/dial { Dial }
import ./views/help { Help }
import ./views/masthead { Masthead }
import ./views/next_deck { NextDeck }
import ./views/pad { Pad }
import ./views/roll { Roll }
import ./views/second_hand { SecondHand }
import ./views/timeline { TapButtons, Timeline }

// Nothing on the page strikes a note but the sounding of a move that's recorded or replayed.
claim never uses Speaker.strike except [speaker.sound]
claim never uses speaker.sound except [recorder.record, playback.play]
claim never uses recorder.record except [fingers.hold, fingers.lift]
claim never uses fingers.hold except [taps.begin]

// The piece and the place change only by way of the code that sees to the keys and the sound.
claim never uses session.set_piece except [takes.load]
claim never uses session.set_place except [playback.go_to]
claim never uses session.add_step except [recorder.record]

with Speaker = WebAudio {}

view Page() {
  <main class="piano dark" on.keydown={keyboard.key_down(event)} on.keyup={keyboard.key_up(event)}>
    <Masthead/>
    <div class="table-top">
      <Dial round={playback.shown.game.round}/>
      <Decks piece={playback.shown}/>
    </div>
    <div class="stage">
      if playback.shown.game.round.second is not none {
        <Pad hand={:second} piece={playback.shown}/>
      }
      <Roll piece={playback.shown} playhead={playback.playhead}>
        <Caption/>
        <TapButtons is_on_roll={true}/>
      </Roll>
      <Pad hand={:main} piece={playback.shown}/>
    </div>
    <Timeline/>
    <div class="choices" inert={playback.is_playing}>
      <SecondHand game={playback.shown.game}/>
      <NextDeck game={playback.shown.game}/>
    </div>
    <Help/>
    <toasts.ToastList/>
    <tooltips.Tooltips/>
  </main>
}
