// The twelve notes round a clock face. A deck makes a figure there, which turns when the deck is
// shifted and is mirrored when it's flipped.
import math { tau }
import ../rules/note { Note }
import ../rules/pass { Pass }
import ../rules/round { Hand, Round }

const radius = 41.0

// C is at the top, and the notes go up clockwise.
fn place(of: Note) -> (F64, F64) {
  angle = tau * F64(of) / 12.0
  ((radius * angle.sin()).round_to(1), (-radius * angle.cos()).round_to(1))
}

fn points(notes: [Note]) -> Text {
  notes.map(each => place(each)).map(((x, y)) => "{x},{y}").join(" ")
}

// A deck's figure, with a dot on its first note.
pub view Figure(notes: List<Note>) {
  live start = place(notes[0])

  <svg class="figure" viewBox="-50 -50 100 100" aria-hidden="true">
    <circle class="rim" r={radius}/>
    <polyline points={points(notes)}/>
    <circle class="start" cx={@start.0} cy={@start.1} r="7"/>
  </svg>
}

// Lights each note that can't return yet, in the color of the hand that played it.
pub view Dial(round: Round) {
  // Two hands go through the twelve notes twice in a round, once in each half.
  live from = if round.heard.size >= 12 { 6 } else { 0 }
  live missing = note.all.filter(each => player_of(each, round, @from) is none)

  <svg
    class="dial"
    viewBox="-50 -50 100 100"
    role="img"
    aria-label="Still to be heard: {note.names(@missing)}"
  >
    <circle class="rim" r={radius}/>
    if round.second is some(second) { <Trail hand={:second} pass={second} from={@from}/> }
    <Trail hand={:main} pass={round.main} from={@from}/>
    for each in note.all {
      (x, y) = place(each)
      player = player_of(each, round, @from)
      <g
        class="pip"
        class.main-hand={player == Hand.main}
        class.second-hand={player == Hand.second}
        transform="translate({x} {y})"
      >
        <circle r="8.4"/>
        <text>{note.name(each)}</text>
      </g>
    }
  </svg>
}

fn player_of(wanted: Note, round: Round, from: Int) -> Hand? {
  Hand.all.first_where(hand => round.played(hand)[from..].has(wanted))
}

view Trail(hand: Hand, pass: Pass, from: Int) {
  <g class="{hand.name}-hand">
    if hand == :main { <polyline class="ahead" points={points(pass.deck.notes)}/> }
    <polyline class="trail" points={points(pass.played[from..])}/>
  </g>
}
