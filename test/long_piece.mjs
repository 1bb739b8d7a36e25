#!/usr/bin/env node
// Opens a piece of 10,000 taps in the built page, and times its steps and its keys.
import assert from "node:assert/strict"
import { after, test } from "node:test"
import { start } from "./chromium.mjs"
import { berg } from "./links.mjs"

const site = await start()
after(() => site.stop())

// Four taps a second, of three cards each, with a pick before each of the 2,500 changes of deck.
function longLink() {
  const bytes = []
  for (let tap = 0; tap < 10_000; tap++) {
    const press = 20 + 2 * (tap % 5)
    bytes.push(press, 0, tap === 0 ? 0 : 125, press + 1, 0, 125)
    if (tap % 4 === 2) bytes.push(132 + (tap >> 2) % 4, 0, 0)
  }

  return berg + Buffer.from(bytes).toString("base64url")
}

// This runs in the page. `time` gives the milliseconds until a key has sounded, and has shown.
function install() {
  let struckAt
  const startSound = AudioBufferSourceNode.prototype.start
  AudioBufferSourceNode.prototype.start = function (when) {
    struckAt ??= performance.now()
    startSound.call(this, when)
  }

  window.drawn = () => new Promise(done => requestAnimationFrame(() => setTimeout(done)))
  window.time = async (key, code) => {
    const send = type => document.querySelector("main")
      .dispatchEvent(new KeyboardEvent(type, { key, code, bubbles: true }))
    await new Promise(done => setTimeout(done, 500))
    struckAt = undefined
    const began = performance.now()
    send("keydown")
    await drawn()
    const times = { sounded: struckAt - began, shown: performance.now() - began }
    send("keyup")
    return times
  }
}

const tab = await site.open(longLink(), `(${install})()`)
const place = () => tab.run(() => document.querySelector(".place").textContent)

// A busy machine only adds time, so the quickest of several tries is the page's own.
async function quickest(measure, key, code) {
  const times = []
  for (let i = 0; i < 6; i++) times.push((await tab.run((...it) => time(...it), key, code))[measure])
  return Math.min(...times)
}

test("a step shows within a fifth of a second", async () => {
  const [tap, pass] = [await quickest("shown", "Backspace"), await quickest("shown", "[")]
  assert.equal(await place(), "Tap 9972 of 10000")
  assert.ok(tap < 200 && pass < 200, `a tap took ${tap} ms, and a pass ${pass} ms`)
})

test("the strip reaches the first pass, a middle one and the last", async () => {
  for (const pass of [1, 1250, 2501]) {
    await tab.run(async pass => {
      const strip = document.querySelector(".strip")
      strip.scrollLeft = strip.scrollWidth * (pass - 1) / 2501
      for (let i = 0; i < 3; i++) await drawn()
      const buttons = [...strip.querySelectorAll("button")]
      buttons.find(button => button.textContent.startsWith(`Pass ${pass} `)).click()
      await drawn()
    }, pass)
    assert.equal(await place(), `Tap ${4 * (pass - 1)} of 10000`)
  }
})

test("a raised deck shows within a fifth of a second", async () => {
  const name = () => tab.run(() => document.querySelector(".deck h2 span").textContent)
  const before = await name(), delay = await quickest("shown", "ArrowUp")
  assert.notEqual(await name(), before)
  assert.ok(delay < 200, `it took ${delay} ms`)
})

test("a key at the end sounds at once", async () => {
  const delay = await quickest("sounded", "h", "KeyH")
  assert.equal(await place(), "Tap 10006 of 10006")
  assert.ok(delay < 40, `it took ${delay} ms`)
})
