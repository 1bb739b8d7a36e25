// What a tap sets off, whether a key, a pointer or a screen reader made it.
import ./fingers { Finger }
import ./keymap
import ./playback
import ./recorder
import ./rules/piece { Key }
import ./session
import ./takes

// Deals the key's cards, which ring until the finger is lifted.
pub fn begin(finger: Finger, key: Key) {
  keymap.note_deal()
  playback.stop()
  fingers.lift(finger)
  if session.cut?.wait is some(wait) {
    // At an earlier place, the tap begins a new take, and falls when the one that it replaces did.
    takes.end_here()
    fingers.hold(finger, key, wait)
  } else {
    fingers.hold(finger, key, recorder.end_wait())
  }
}
