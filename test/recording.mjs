// Plays the built page in real time, and compares what it records with what was played.
import assert from "node:assert/strict"
import { setTimeout as sleep } from "node:timers/promises"
import { berg } from "./links.mjs"

// The times of the presses and lifts in a link on Berg's row, in order.
function stepTimes(link) {
  const bytes = Buffer.from(link.slice(berg.length), "base64url"), times = []
  for (let at = 0, time = 0; at < bytes.length; at += 3) {
    time += bytes.readUInt16BE(at + 1)
    if (bytes[at] < 120) times.push(time)
  }

  return times
}

// Sends each event at its `time`, in milliseconds, without waiting for the page to take the last.
// It's stamped as a device would stamp it, so this script's own lateness doesn't count.
export async function perform(tab, events) {
  const began = Date.now() + 100, sent = []
  for (const { time, method, params } of events) {
    await sleep(Math.max(0, began + time - Date.now()))
    sent.push(tab.call(method, { ...params, timestamp: (began + time) / 1000 }))
  }

  await Promise.all(sent)
}

// The address can be a little behind, so this waits until it has `count` presses and lifts.
export async function recorded(tab, count) {
  for (let tries = 0; ; tries++) {
    const times = stepTimes(await tab.run(() => location.pathname + location.hash))
    if (times.length === count || tries === 50) return times
    await sleep(200)
  }
}

export function assertOnTime(times, wanted) {
  assert.equal(times.length, wanted.length)
  const errors = times.map((time, i) => time - wanted[i])
  const worst = errors.reduce((a, b) => Math.abs(a) > Math.abs(b) ? a : b)
  const where = wanted[errors.indexOf(worst)]
  assert.ok(Math.abs(worst) <= 20, `the step at ${where} ms is off by ${worst} ms`)
}

// A press and a lift of H.
export const keyTap = (from, to) => [["rawKeyDown", from], ["keyUp", to]]
  .map(([type, time]) => ({ time, method: "Input.dispatchKeyEvent", params: { type, code: "KeyH" } }))

// Taps H every `gap` milliseconds, and holds it for 150.
export async function playToClick(site, gap, taps) {
  const tab = await site.open(berg, "")
  const events = Array.from({ length: taps }, (_, i) => keyTap(i * gap, i * gap + 150)).flat()
  await perform(tab, events)
  assertOnTime(await recorded(tab, events.length), events.map(it => it.time))
  await tab.close()
}
