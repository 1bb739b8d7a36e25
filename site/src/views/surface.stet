// An area that deals when it's pressed. Height chooses the octave, and across chooses the count.
import ../fingers
import ../playback
import ../presses
import ../rules/piece { Key }
import ../rules/pitch { octaves_from_top }
import ../rules/round { Count, Hand }
import ../taps

// A pointer has to slide this many pixels to deal again, so a shaky tap on an edge deals once.
const least_slide = 14.0

var under_mouse: Key? = none

// The key that the mouse is over, whose notes are shown before they're dealt.
pub live aim: Key? = if playback.is_playing { none } else { @under_mouse }

pub view Surface(hand: Hand, counts: List<Count>, children: view(), ...div) {
  // These are places in the window, since a press can move or resize the area itself.
  var pressed_at = Map<Int, (F64, F64)>()

  fn key_at(event: PointerEvent) -> Key {
    count = counts[part(event.x, event.width, counts.size)]
    octave = octaves_from_top[part(event.y, event.height, octaves_from_top.size)]
    Key { hand, count, octave }
  }

  fn press(event: PointerEvent) {
    @pressed_at[event.id] = (event.client_x, event.client_y)
    taps.begin(:pointer(event.id), key_at(event))
  }

  fn follow(event: PointerEvent) {
    key = key_at(event)
    if not event.touch { @under_mouse = key }
    held = fingers.key_under(:pointer(event.id)) else return
    (x, y) = @pressed_at.get(event.id) else return
    if held != key and (event.client_x - x).hypot(event.client_y - y) >= least_slide {
      press(event)
    }
  }

  <div
    style.touch-action="none"
    on.pointerdown={if presses.may_deal(event) { press(event) }}
    on.pointermove={follow(event)}
    on.pointerup={@pressed_at.swap_remove(event.id)}
    on.pointerleave={@under_mouse = none}
    on.contextmenu.prevent={}
    ...
  >
    children()
  </div>
}

// Which of some equal parts a position is in. One that's past an end counts as in the nearest.
fn part(position: F64, length: F64, parts: Int) -> Int {
  (position / length * F64(parts)).to_int_clamped(0, parts - 1)
}
