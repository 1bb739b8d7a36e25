#!/usr/bin/env node
// Checks that the recording keeps time. A page test can't, since its clock stands still in a handler.
import { after, test } from "node:test"
import { start } from "./chromium.mjs"
import { berg } from "./links.mjs"
import { open } from "./pointers.mjs"
import { assertOnTime, keyTap, perform, playToClick, recorded } from "./recording.mjs"

const site = await start()
after(() => site.stop())

test("twelve seconds at five taps a second stay on the click", () => playToClick(site, 200, 61))

// Gives numbers from 0 to 1, which are the same on every run.
function drawing(seed) {
  return () => (seed = seed * 48271 % 2147483647) / 2147483647
}

const tapOf = (method, down, up) => (from, to) =>
  [{ time: from, method, params: down }, { time: to, method, params: up }]

const mouseTap = point => tapOf(
  "Input.dispatchMouseEvent",
  ...["mousePressed", "mouseReleased"].map(type => ({ type, ...point, button: "left" })),
)

const fingerTap = point => tapOf(
  "Input.dispatchTouchEvent",
  ...["touchStart", "touchEnd"].map(type => ({ type, touchPoints: [point] })),
)

// Each gives the part of the page that's played, and a way to tap a point of it.
const ways = {
  "the keyboard": [".keys", () => keyTap],
  "a mouse on the keys": [".keys", mouseTap],
  "a mouse on the cards": [".deck li", mouseTap],
  "a finger on the paper": [".paper .octave", fingerTap],
}

// This runs in the page, and keeps it from hearing anything for half of the time.
function keepBusy() {
  setInterval(() => {
    for (const end = performance.now() + 70; performance.now() < end;);
  }, 140)
}

for (const [i, [way, [part, tapAt]]] of Object.entries(ways).entries()) {
  test(`on a busy page, ${way} is recorded as it was played, across a cut and a new take`, async () => {
    const tab = await open(site, berg, 1366, 768, false), draw = drawing(1234567 + i)
    const tap = tapAt(await tab.run(part => {
      const { x, y } = all(part)[0].getBoundingClientRect()
      return { x: x + 20, y: y + 20 }
    }, part))

    // The silence before the tenth tap is cut to two seconds. The 21st is played in place of the
    // 20th, which Backspace has stepped over.
    const events = [], wanted = []
    for (let count = 1, time = 0, inPiece = 0; count <= 30; count++) {
      const held = 20 + 100 * draw(), rest = count === 9 ? 2300 : 20 + 100 * draw()
      events.push(...tap(time, time + held))
      time += held + rest
      if (count === 20) {
        const params = { type: "rawKeyDown", key: "Backspace" }
        events.push({ time: time + 300, method: "Input.dispatchKeyEvent", params })
        time += 600
      } else {
        wanted.push(inPiece, inPiece + held)
        inPiece += held + Math.min(rest, 2000)
      }
    }

    await tab.run(keepBusy)
    await perform(tab, events)
    assertOnTime(await recorded(tab, wanted.length), wanted)
    await tab.close()
  })
}
