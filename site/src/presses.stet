// Presses on buttons, tiles and switches, where the browser's own clicks don't do what was meant.
// This listens to the whole window, so a control needs only its `on.click`.
import browser

// The pads' keys are buttons too, but they hear pointers for themselves.
const controls = "button:not(.keys *), label"

// A finger that ends further than this many pixels from where it began has swiped.
const longest_tap = 20.0

data Press { control: HTMLElement, x: F64, y: F64 }

// The pointers that are down on a control.
var presses = Map<Int, Press>()

// Whether several fingers have been down at once since the screen was last clear of them. A browser
// sends no click for any of those, so the page makes its own.
var is_crowded = false

task listen {
  window.on_pointerdown(event => begin(event), capture: true)
  window.on_pointerup(event => finish(event), capture: true)
  window.on_pointercancel(event => _ = @presses.swap_remove(event.pointer_id), capture: true)

  // If some browser would send a click after all, this stops it from being a second one.
  window.on_touchend(event => if @is_crowded and event.cancelable { event.prevent_default() })
}

fn begin(event: browser.PointerEvent) {
  if event.pointer_type == "touch" { @is_crowded = not event.is_primary }
  control = event.target?.as<Element>()?.closest(controls)?.as<HTMLElement>() else return
  @presses[event.pointer_id] = Press { control, x: event.client_x, y: event.client_y }
}

fn finish(event: browser.PointerEvent) {
  press = @presses.swap_remove(event.pointer_id) else return
  is_tap = distance(press, event) <= longest_tap
    and press.control.contains(document.element_from_point(event.client_x, event.client_y))
  if event.pointer_type == "touch" and @is_crowded and is_tap { click(press.control) }
}

action click(control: HTMLElement) {
  overlap if running

  await control.click()
}

fn distance(press: Press, event: browser.PointerEvent) -> F64 {
  (event.client_x - press.x).hypot(event.client_y - press.y)
}
