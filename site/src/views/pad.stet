// A hand's keys, with a row for each octave and a column for each size of handful.
import ../fingers { Finger }
import ../keymap
import ../rules/piece { Key, Piece, counts }
import ../rules/pitch { octaves_from_top }
import ../rules/round { Hand }
import ../session
import ../taps
import ./surface { Surface }

pub view Pad(hand: Hand, piece: Piece) {
  // The pad takes the color of the deck that it would deal from.
  live dealer = piece.game.round.peek(hand, 1).hand

  <section class="pad {@dealer.name}-hand" aria-label={title(hand)}>
    <header>
      <h2>
        if @dealer == hand { {title(hand)} } else { "Helping the {@dealer.name} hand catch up" }
      </h2>
      for count in counts {
        <small aria-hidden="true">
          "{count}"
          <span>
            if count == 1 { " card" } else { " cards" }
          </span>
        </small>
      }
    </header>
    <Surface class="keys" hand={hand} counts={counts}>
      for octave in octaves_from_top {
        for count in counts {
          <KeyButton target={Key { hand, count, octave }} piece={piece}/>
        }
      }
    </Surface>
  </section>
}

table title(hand: Hand) -> Str {
  :main   => "Main hand"
  :second => "Second hand"
}

view KeyButton(target: Key, piece: Piece) {
  live is_home = target.count == 1 and target.octave == 4
  live cards = target.count.with_noun("card", "cards")

  // The pad hears pointers. A click that no pointer made is from a keyboard or a screen reader.
  <button
    class="plain"
    class.down={piece.held.has(target)}
    class.aimed={surface.aim == target}
    class.beckons={
      @is_home and target.hand == :main and piece.chords.is_empty() and session.cut is none
    }
    tabindex={if @is_home { 0 } else { -1 }}
    aria-label="{title(target.hand)}: {@cards}, octave {target.octave}"
    style.--octave={target.octave}
    on.click={if event.click_count == 0 { tap(target) }}
  >
    <span class="fan" style.--count={target.count}>
      for i in 0..target.count { <i style.--place={i}></i> }
    </span>
    if keymap.label_of(target) is some(label) { <span class="letter">{label}</span> }
  </button>
}

action tap(key: Key) {
  restart if running

  finger = Finger.keyboard("click")
  taps.begin(finger, key)
  await sleep(300ms)
  fingers.lift(finger)
}
