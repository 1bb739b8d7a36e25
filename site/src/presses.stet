// Presses on buttons, tiles and switches, where the browser's own clicks don't do what was meant.
// This listens to the whole window, so a control needs only its `on.click`.
import browser
import ./input_clock

// The pads' keys are buttons too, but they hear pointers for themselves. A dialog counts because a
// press outside it closes it.
const controls = "button:not(.keys *), label, dialog"

// A pointer that ends further than this many pixels from where it began has swiped.
const longest_tap = 20.0

// The second press of a double click is within this many milliseconds and pixels of the first.
const double_click_time = 500.0
const double_click_reach = 40.0

data Press { control: HTMLElement, x: F64, y: F64 }

// The pointers that are down on a control.
var presses = Map<Int, Press>()

// Whether several fingers have been down at once since the screen was last clear of them. A browser
// sends no click for any of those, so the page makes its own.
var is_crowded = false

// The last press that was let go on a control, and when that was.
var last_click: Press? = none
var clicked_at = 0.0

// Whether the latest press began where that control was, though it has gone or been covered.
var has_missed = false

// Whether a press on the keys, the paper or the cards was meant for them.
pub fn may_deal(event: PointerEvent) -> Bool { event.button == 0 and not is_stray() }

// Whether the latest press is just the rest of a double click.
fn is_stray() -> Bool {
  @has_missed and input_clock.now() - @clicked_at <= double_click_time
}

task listen {
  window.on_pointerdown(event => begin(event), capture: true)
  window.on_pointerup(event => finish(event), capture: true)
  window.on_pointercancel(event => _ = @presses.swap_remove(event.pointer_id), capture: true)
  window.on_click(event => stop_if_stray(event), capture: true)

  // If some browser would click for a crowded finger after all, this stops a second click.
  window.on_touchend(event => if @is_crowded and event.cancelable { event.prevent_default() })
}

fn begin(event: browser.PointerEvent) {
  if event.pointer_type == "touch" { @is_crowded = not event.is_primary }
  target = event.target?.as<Element>() else return
  @has_missed = @last_click is some(first)
    and distance(first, event) <= double_click_reach
    and not first.control.contains(target)
    and not is_at(first.control, first.x, first.y)
  control = target.closest(controls)?.as<HTMLElement>() else return
  @presses[event.pointer_id] = Press { control, x: event.client_x, y: event.client_y }
}

fn finish(event: browser.PointerEvent) {
  press = @presses.swap_remove(event.pointer_id) else return
  if distance(press, event) > longest_tap { return }
  needs_click = event.pointer_type == "touch" and @is_crowded and not is_stray()
  (@last_click, @clicked_at) = (press, input_clock.now())
  if needs_click and is_at(press.control, event.client_x, event.client_y) { click(press.control) }
}

action click(control: HTMLElement) {
  overlap if running

  await control.click()
}

// The rest of a double click doesn't work another control either. `detail` counts the clicks.
fn stop_if_stray(event: browser.PointerEvent) {
  if @has_missed and event.detail > 1 {
    event.stop_propagation()
    event.prevent_default()
  }
}

fn distance(press: Press, event: browser.PointerEvent) -> F64 {
  (event.client_x - press.x).hypot(event.client_y - press.y)
}

fn is_at(control: Element, x: F64, y: F64) -> Bool {
  control.contains(document.element_from_point(x, y))
}
