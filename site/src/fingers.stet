// Which finger is holding which key. A key stays down until its last finger is lifted.
import browser
import ./recorder
import ./rules/piece { Key, Wait }

pub type Finger = pointer(id: Int) | keyboard(code: Text)

var keys = Map<Finger, Key>()

pub fn key_under(finger: Finger) -> Key? { @keys.get(finger) }

// `wait` is the piece's time from its last step to this press.
pub fn hold(finger: Finger, key: Key, wait: Wait) {
  @keys[finger] = key
  recorder.record(:press(key), wait)
}

pub fn lift(finger: Finger) {
  key = @keys.swap_remove(finger) else return
  if not @keys.values().has(key) { recorder.record(:lift(key), recorder.end_wait()) }
}

pub fn lift_all() {
  for finger in @keys.keys() { lift(finger) }
}

// A pointer can be let go anywhere, and what it pressed may have gone by then.
task lift_pointers {
  window.on_pointerup(event => lift(:pointer(event.pointer_id)))
  window.on_pointercancel(event => lift(:pointer(event.pointer_id)))
}

// A key that's let go in another window is never reported.
task lift_all_on_blur {
  loop {
    await Window.wait_for(["blur"])
    lift_all()
  }
}
