// Follows each press on a button, tile or switch, for the two cases where the browser's own clicks
// don't do what was meant. It listens to the whole window, so a control needs only its `on.click`.
import browser
import ./presses/double_click
import ./presses/press { Press }
import ./presses/second_finger

// The pads' keys are buttons too, but they hear pointers for themselves. A dialog counts because a
// press outside it closes it.
const controls = "button:not(.keys *), label, dialog"

// A pointer that ends further than this many pixels from where it began has swiped.
const longest_tap = 20.0

// The pointers that are down on a control.
var presses = Map<Int, Press>()

// Whether a press on the keys, the paper or the cards was meant for them.
pub fn may_deal(event: PointerEvent) -> Bool {
  event.button == 0 and not double_click.is_too_soon()
}

task listen {
  window.on_pointerdown(event => begin(event), capture: true)
  window.on_pointerup(event => finish(event), capture: true)
  window.on_pointercancel(event => _ = @presses.swap_remove(event.pointer_id), capture: true)
}

fn begin(event: browser.PointerEvent) {
  second_finger.note_pointer_down(event)
  target = event.target?.as<Element>() else return
  double_click.note_pointer_down(event, target)
  control = target.closest(controls)?.as<HTMLElement>() else return
  @presses[event.pointer_id] = Press { control, x: event.client_x, y: event.client_y }
}

fn finish(event: browser.PointerEvent) {
  press = @presses.swap_remove(event.pointer_id) else return
  if press.distance_to(event) > longest_tap { return }

  // This has to be asked before the press becomes the last click itself.
  is_too_soon = double_click.is_too_soon()
  double_click.note_click(press)
  if not is_too_soon { second_finger.click_if_crowded(press, event) }
}
