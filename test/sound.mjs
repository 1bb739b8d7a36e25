#!/usr/bin/env node
// Plays the built page from the keyboard, and listens to what reaches the loudspeaker.
import assert from "node:assert/strict"
import { after, test } from "node:test"
import { start } from "./chromium.mjs"
import { hertz, peak, pitches, record, strength } from "./ear.mjs"
import { berg } from "./links.mjs"

const site = await start()
after(() => site.stop())

// These links each add one step to Berg's.
const bergSpread = `${berg}gwAA`
const bergWithReversal = `${berg}fwAA`

const bergNotes = "G B♭ D F♯ A C E A♭ B C♯ E♭ F".split(" ")

// The keys that deal 1, 2, 3, 4 and 6 cards in each octave. Octave 2's go to a second hand.
const keys = {
  2: ["KeyZ", "KeyX", "KeyC", "KeyV", "KeyB"],
  3: ["KeyN", "KeyM", "Comma", "Period", "Slash"],
  4: ["KeyH", "KeyJ", "KeyK", "KeyL", "Semicolon"],
  5: ["KeyY", "KeyU", "KeyI", "KeyO", "KeyP"],
  6: ["Digit6", "Digit7", "Digit8", "Digit9", "Digit0"],
}

function key(count, octave) { return keys[octave][[1, 2, 3, 4, 6].indexOf(count)] }

function inOctave(notes, octave) {
  return notes.map(note => note + octave).sort((a, b) => hertz(a) - hertz(b))
}

// Holds each key in turn, with time for its chord to die away, and gives the pitches of each.
async function chordsOf(path, codes) {
  const gap = 3, held = 0.6
  const sides = await record(site, path, gap * codes.length, async (tab, waitUntil) => {
    for (const [i, code] of codes.entries()) {
      if (i > 0) await waitUntil(gap * i)
      await tab.keyDown(code)
      await waitUntil(gap * i + held)
      await tab.keyUp(code)
    }
  })
  return codes.map((_, i) => pitches(sides, gap * i, gap * i + held))
}

for (const octave of [2, 3, 4, 5, 6]) {
  test(`in octave ${octave}, a handful of each size sounds its cards and no others`, async () => {
    const counts = [6, 6, 1, 2, 3, 4], twoPasses = [...bergNotes, ...bergNotes]
    assert.deepEqual(
      await chordsOf(berg, counts.map(count => key(count, octave))),
      counts.map(count => inOctave(twoPasses.splice(0, count), octave)),
    )
  })
}

test("a spread chord sounds in the octaves that it's stacked through", async () => {
  assert.deepEqual(await chordsOf(bergSpread, [key(4, 4)]), [["G4", "B♭4", "D5", "F♯5"]])
})

test("a second hand sounds its own cards, together with the main hand's", async () => {
  const sides = await record(site, bergWithReversal, 1, async tab => {
    await tab.keyDown(key(3, 2))
    await tab.keyDown(key(2, 6))
  })
  assert.deepEqual(pitches(sides, 0, 0.6), ["C♯2", "E♭2", "F2", "G6", "B♭6"])
})

test("a note rings while its key is held, and lifting one key damps only its own", async () => {
  const [low, high] = [key(1, 3), key(1, 4)]
  const liftingAtOnce = lifted => record(site, berg, 3, async tab => {
    await tab.keyDown(low)
    await tab.keyDown(high)
    if (lifted) await tab.keyUp(lifted)
  })
  const held = await liftingAtOnce(null), damped = await liftingAtOnce(low)
  const share = (name, from, to) =>
    strength(damped, hertz(name), from, to) / strength(held, hertz(name), from, to)

  assert.deepEqual(pitches(held, 2, 2.5), ["G3", "B♭4"])
  assert.ok(share("G3", 0, 0.2) > 0.5, "even the quickest tap is heard")
  assert.ok(share("G3", 2, 2.5) < 0.1, "the lifted note has died away")
  assert.ok(share("B♭4", 2, 2.5) > 0.95, "the held note rings on")
})

test("a key that's struck again while it's held lets go of its last note", async () => {
  const sides = await record(site, berg, 3, async tab => {
    // With no second hand, the keyboard's left half has the same key.
    await tab.keyDown(key(1, 3))
    await tab.keyDown("KeyA")
  })
  assert.deepEqual(pitches(sides, 0, 0.6), ["G3", "B♭3"])
  assert.deepEqual(pitches(sides, 2, 2.6), ["B♭3"])
})

test("one note is loud enough on both sides, and all the keys at once don't clip", async () => {
  const one = await record(site, berg, 1, tab => tab.keyDown(key(1, 4)))
  for (const side of one) assert.ok(peak([side]) > 0.2, `one note peaks at ${peak([side])}`)

  const all = await record(site, berg, 2, async tab => {
    for (const code of Object.values(keys).flat()) await tab.keyDown(code)
  })
  assert.ok(peak(one) < peak(all) && peak(all) < 1, `all the keys peak at ${peak(all)}`)
})

test("a chord is rolled in its deck's order, too quickly to be heard as separate notes", async () => {
  const sides = await record(site, berg, 1, tab => tab.keyDown(key(3, 6)))
  const milliseconds = Array.from({ length: 100 }, (_, i) => i)
  const onsets = ["G6", "B♭6", "D6"].map(name =>
    milliseconds.find(at => strength(sides, hertz(name), at / 1000, (at + 10) / 1000) > 0.02))
  for (const gap of [onsets[1] - onsets[0], onsets[2] - onsets[1]]) {
    assert.ok(4 <= gap && gap <= 12, `the notes begin at ${onsets} ms`)
  }
})

test("the room echoes a note, and more quietly than the note itself", async () => {
  // The note is one wave at two levels, so whatever differs between the sides is the echo.
  const [left, right] = await record(site, berg, 1, tab => tab.keyDown(key(1, 4)))
  const product = (a, b) => a.reduce((sum, sample, i) => sum + sample * b[i], 0)
  const unlike = 1 - product(left, right) ** 2 / (product(left, left) * product(right, right))
  assert.ok(0.05 < unlike && unlike < 0.5, `${unlike} of one side isn't in the other`)
})
