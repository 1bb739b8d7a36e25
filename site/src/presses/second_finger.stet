// A browser sends no click for a finger that shares the screen with another, so the page makes one.
import browser
import ./press { Press }

// Whether several fingers have been down at once since the screen was last clear of them.
var is_crowded = false

pub fn note_pointer_down(event: browser.PointerEvent) {
  if event.pointer_type == "touch" { @is_crowded = not event.is_primary }
}

// `event` is the press's end.
pub fn click_if_crowded(press: Press, event: browser.PointerEvent) {
  if event.pointer_type != "touch" or not @is_crowded { return }
  if press.has_control_at(event.client_x, event.client_y) { click(press.control) }
}

action click(control: HTMLElement) {
  overlap if running

  await control.click()
}

// If some browser would click for a crowded finger after all, this stops a second click.
task stop_browsers_click {
  window.on_touchend(event => if @is_crowded and event.cancelable { event.prevent_default() })
}
