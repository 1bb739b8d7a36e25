// The first half of a double click can take its button away, and then the second half lands on
// whatever was under it. That's kept from doing anything, in one of two ways:
//
// - A deal or a second finger's click comes from a pointer's own events, which have no click count.
//   So those go by the time, in `is_too_soon`.
// - The browser's click on another control goes by its count, in `stop_if_second`. The time would
//   also refuse a quick click that was meant, as on a phone's Close, which opens by How to play.
import browser
import ../input_clock
import ./press { Press }

// The second press of a double click is within this many milliseconds and pixels of the first.
const longest_gap = 500.0
const reach = 40.0

// The last press that was let go on a control, and when that was.
var last_click: Press? = none
var clicked_at = 0.0

// Whether the latest press began where that control was, though it has gone or been covered.
var has_missed = false

pub fn note_pointer_down(event: browser.PointerEvent, target: Element) {
  @has_missed = @last_click is some(first)
    and first.distance_to(event) <= reach
    and not first.control.contains(target)
    and not first.has_control_at(first.x, first.y)
}

pub fn note_click(press: Press) { (@last_click, @clicked_at) = (press, input_clock.now()) }

// Whether the latest press missed a control that was clicked only a moment ago.
pub fn is_too_soon() -> Bool {
  @has_missed and input_clock.now() - @clicked_at <= longest_gap
}

task watch_clicks {
  window.on_click(event => stop_if_second(event), capture: true)
}

// `detail` is the browser's count of the clicks.
fn stop_if_second(event: browser.PointerEvent) {
  if @has_missed and event.detail > 1 {
    event.stop_propagation()
    event.prevent_default()
  }
}
