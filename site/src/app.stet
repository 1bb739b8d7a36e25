import ./audio/speaker { Speaker, WebAudio }
import ./session
import ./views/cards { Decks }
import ./views/pad { Pad }

with Speaker = WebAudio {}

view Page() {
  <main
    class="piano dark"
    on.pointerup={session.lift(:pointer(event.id))}
    on.pointercancel={session.lift(:pointer(event.id))}
  >
    <header class="masthead">
      <hgroup>
        <h1>"Twelve Card Piano"</h1>
        <p>"No note returns until all twelve are played."</p>
      </hgroup>
    </header>
    <div class="table-top"><Decks piece={session.piece}/></div>
    <div class="stage"><Pad hand={:main} piece={session.piece}/></div>
  </main>
}
