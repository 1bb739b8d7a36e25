// A hand's playing surface. Height chooses the octave, and further right deals more cards.
import ../rules/piece { Key, Piece, counts }
import ../rules/pitch { octaves_from_top }
import ../rules/round { Hand }
import ../session { Finger }

// A pointer has to slide this many pixels to deal again, so a shaky tap on an edge deals once.
const least_slide = 14.0

pub view Pad(hand: Hand, piece: Piece) {
  var pressed_at = Map<Int, (F64, F64)>()

  // The pad takes the color of the deck that it would deal from.
  live dealer = piece.game.round.peek(hand, 1).hand

  fn press(event: PointerEvent) {
    @pressed_at[event.id] = (event.x, event.y)
    session.press(:pointer(event.id), key_at(hand, event))
  }

  fn follow(event: PointerEvent) {
    key = key_at(hand, event)
    if not event.touch { session.aim_at(key) }
    held = session.key_under(:pointer(event.id)) else return
    (x, y) = @pressed_at.get(event.id) else return
    if held != key and (event.x - x).hypot(event.y - y) >= least_slide { press(event) }
  }

  <section class="pad {@dealer.name}-hand" aria-label={title(hand)}>
    <header>
      <h2>
        if @dealer == hand { {title(hand)} } else { "Helping the {@dealer.name} hand catch up" }
      </h2>
      for count in counts {
        <small aria-hidden="true">{count.with_noun("card", "cards")}</small>
      }
    </header>
    <div
      class="keys"
      on.pointerdown={if event.button == 0 { press(event) }}
      on.pointermove={follow(event)}
      on.pointerup={@pressed_at.swap_remove(event.id)}
      on.pointerleave={session.aim_at(none)}
      on.contextmenu.prevent={}
    >
      for octave in octaves_from_top {
        for count in counts {
          <KeyButton target={Key { hand, count, octave }} piece={piece}/>
        }
      }
    </div>
  </section>
}

table title(hand: Hand) -> Str {
  :main   => "Main hand"
  :second => "Second hand"
}

fn key_at(hand: Hand, event: PointerEvent) -> Key {
  column = (event.x / event.width * F64(counts.size)).to_int_clamped(0, counts.size - 1)
  rows = octaves_from_top.size
  row = (event.y / event.height * F64(rows)).to_int_clamped(0, rows - 1)
  Key { hand, count: counts[column], octave: octaves_from_top[row] }
}

view KeyButton(target: Key, piece: Piece) {
  live is_home = target.count == 1 and target.octave == 4
  live cards = target.count.with_noun("card", "cards")

  // The pad hears pointers. A click that no pointer made is from a keyboard or a screen reader.
  <button
    class="plain"
    class.down={piece.held.has(target)}
    class.aimed={session.aim == target}
    class.beckons={@is_home and target.hand == :main and piece.chords.is_empty()}
    tabindex={if @is_home { 0 } else { -1 }}
    aria-label="{title(target.hand)}: {@cards}, octave {target.octave}"
    style.--octave={target.octave}
    on.click={if event.click_count == 0 { tap(target) }}
  >
    <span class="fan" style.--count={target.count}>
      for i in 0..target.count { <i style.--place={i}></i> }
    </span>
  </button>
}

action tap(key: Key) {
  restart if running

  finger = Finger.keyboard("click")
  session.press(finger, key)
  await sleep(300ms)
  session.lift(finger)
}
