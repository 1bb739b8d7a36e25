// The piano roll, on which the piece drifts left as it's played. Its paper deals single cards.
import ../playback
import ../rules/note
import ../rules/piece { Chord, Piece }
import ../rules/pitch { Pitch, octaves_from_top }
import ../session
import ./engraving { Mark, across, down }
import ./surface { Surface }

pub view Roll(piece: Piece, playhead: Int, children: view()) {
  live marks = if playback.shows_earlier_place {
    engraving.marks(session.piece.chords, playhead + engraving.later_milliseconds)
  } else {
    engraving.marks(piece.chords, piece.time)
  }

  live place = piece.chords.size

  <section class="roll" class.earlier={playback.shows_earlier_place} aria-label="Piano roll">
    <Surface class="paper" hand={:main} counts={[1]}>
      for octave in octaves_from_top { <div class="octave" aria-hidden="true">"C{octave}"</div> }
      <svg role="img" aria-label="{piece.chords.size.with_noun("handful", "handfuls")} played">
        <svg x="100%">
          if playback.shows_earlier_place { <line class="join" y2="100%"/> }
          <g class="played" transform="translate({-across(playhead)} 0)">
            for mark in @marks { <Thread mark={mark} is_later={mark.number >= @place}/> }
            for mark in @marks {
              <Sounded
                chord={mark.chord}
                until={mark.chord.end else playhead}
                is_later={mark.number >= @place}
              />
            }
          </g>
          if surface.aim is some(key) and not piece.held.has(key) {
            ghost = piece.preview(key)
            <g class="ghost {ghost.handful.hand.name}-hand">
              <Heads pitches={ghost.pitches} x={24.0}/>
            </g>
          }
        </svg>
      </svg>
    </Surface>
    children()
  </section>
}

// A main pass begins with a bar line, and any other chord is joined to the one before it.
view Thread(mark: Mark, is_later: Bool) {
  live x = across(mark.chord.start)
  live handful = mark.chord.handful

  if mark.from is some((time, from)) {
    <line
      class="thread {@handful.hand.name}-hand"
      class.later={is_later}
      x1={across(time)}
      y1="{down(from)}%"
      x2={@x}
      y2="{down(mark.chord.pitches[0])}%"
    />
  } else if @handful.hand == :main and @handful.position == 0 {
    <line class="bar" class.later={is_later} x1={@x - 14.0} x2={@x - 14.0} y1="-30" y2="100%"/>
    <text class="bar-title" class.later={is_later} x={@x - 8.0} y="-14">
      {mark.chord.form.title()}
    </text>
  }
}

view Sounded(chord: Chord, until: Int, is_later: Bool) {
  // A chord that a step brings into sight isn't being struck.
  var has_ripples = not playback.shows_earlier_place
  live x = across(chord.start)

  <g
    class="chord {chord.handful.hand.name}-hand"
    class.held={chord.end is none}
    class.later={is_later}
  >
    for sounded in chord.pitches {
      <line class="tail" x1={@x} x2={across(until)} y1="{down(sounded)}%" y2="{down(sounded)}%"/>
    }
    <Heads pitches={chord.pitches} x={@x} has_ripples={@has_ripples}/>
  </g>
}

view Heads(pitches: List<Pitch>, x: F64, has_ripples: Bool = false) {
  for head in engraving.heads(pitches) {
    y = down(head.pitch)
    if has_ripples {
      <circle class="ripple" cx={x + head.offset} cy="{y}%" r="9.5"/>
    }
    <circle class="head" cx={x + head.offset} cy="{y}%" r="9.5"/>
    <text x={x + head.offset} y="{y}%">{note.name(pitch.note_of(head.pitch))}</text>
  }
}
