import ./audio/speaker { Speaker, WebAudio }
import ./session
import ./views/cards { Decks }
import ./views/pad { Pad }
import ./views/roll { Roll }

with Speaker = WebAudio {}

view Page() {
  <main
    class="piano dark"
    on.pointerup={session.lift(:pointer(event.id))}
    on.pointercancel={session.lift(:pointer(event.id))}
  >
    <header class="masthead">
      <hgroup>
        <h1>"Twelve Card Piano"</h1>
        <p>"No note returns until all twelve are played."</p>
      </hgroup>
    </header>
    <div class="table-top"><Decks piece={session.piece}/></div>
    <div class="stage">
      <Roll piece={session.piece} playhead={session.playhead}>
        if session.piece.chords.is_empty() { <Welcome/> }
      </Roll>
      <Pad hand={:main} piece={session.piece}/>
    </div>
  </main>
}

view Welcome() {
  <div class="welcome">
    <p>"The deck chooses the notes. You choose the rest."</p>
    <p>
      "Tap the keys to deal. Tap "
      <b>"higher"</b>
      " for a higher octave, and "
      <b>"further right"</b>
      " for a bigger chord. Hold a key to let it ring."
    </p>
  </div>
}
