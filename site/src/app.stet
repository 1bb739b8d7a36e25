import widgets/toasts
import widgets/tooltips
import ./audio/speaker { Speaker, WebAudio }
import ./session
import ./views/cards { Decks }
import ./views/pad { Pad }
import ./views/roll { Roll }
import ./views/second_hand { SecondHand }
import ./views/dial { Dial }
import ./views/next_deck { NextDeck }
import ./views/masthead { Masthead }

with Speaker = WebAudio {}

view Page() {
  <main
    class="piano dark"
    on.pointerup={session.lift(:pointer(event.id))}
    on.pointercancel={session.lift(:pointer(event.id))}
  >
    <Masthead/>
    <div class="table-top">
      <Dial round={session.piece.game.round}/>
      <Decks piece={session.piece}/>
    </div>
    <div class="stage">
      if session.piece.game.round.second is not none { <Pad hand={:second} piece={session.piece}/> }
      <Roll piece={session.piece} playhead={session.playhead}>
        if session.piece.chords.is_empty() { <Welcome/> }
      </Roll>
      <Pad hand={:main} piece={session.piece}/>
    </div>
    <div class="choices">
      <SecondHand game={session.piece.game}/>
      <NextDeck game={session.piece.game}/>
    </div>
    <toasts.ToastList/>
    <tooltips.Tooltips/>
  </main>
}

view Welcome() {
  <div class="welcome">
    <p>"The deck chooses the notes. You choose the rest."</p>
    <p>
      "Tap the keys to deal. Tap "
      <b>"higher"</b>
      " for a higher octave, and "
      <b>"further right"</b>
      " for a bigger chord. Hold a key to let it ring."
    </p>
  </div>
}
