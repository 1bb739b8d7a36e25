// When things were played. A busy page can hear of a tap well after it was made.
import browser

// The latest event from a key or a pointer. A handler may only be given a copy of it, which Stet
// sends while this one is under way, and which is stamped afresh.
var latest: Event? = none

// A page test simulates the clock, and its events' stamps don't follow that.
var can_use_stamps = do_clocks_agree()

// In milliseconds. While an event is being handled, this is when it happened.
pub fn now() -> F64 {
  if @can_use_stamps and under_way() is some(event) {
    event.time_stamp
  } else {
    window.performance.now()
  }
}

fn under_way() -> Event? {
  event = try @latest
  if event.event_phase == 0 { none } else { event }
}

task follow_input {
  window.on_keydown(event => note(event), capture: true)
  window.on_keyup(event => note(event), capture: true)
  window.on_pointerdown(event => note(event), capture: true)
  window.on_pointermove(event => note(event), capture: true)
  window.on_pointerup(event => note(event), capture: true)
  window.on_click(event => note(event), capture: true)
}

fn note(event: Event) {
  if under_way() is none { @latest = event }
}

fn do_clocks_agree() -> Bool {
  before = window.performance.now()
  stamp = Event("probe").time_stamp
  before <= stamp <= window.performance.now()
}
