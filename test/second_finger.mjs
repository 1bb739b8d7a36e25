#!/usr/bin/env node
// Holds a chord in the built page, and presses each of its controls with a mouse and with a finger.
import assert from "node:assert/strict"
import { after, test } from "node:test"
import { start } from "./chromium.mjs"
import { berg } from "./links.mjs"
import { open } from "./pointers.mjs"

const site = await start()
after(() => site.stop())

// This has a partner and a pick, and its last three cards are still to be dealt. Its first chord is
// held for eight seconds, so Listen stays there while a test looks.
const nearlyOver = `${berg}fwAANgAANx9AcAAAcQAAcAAAcQAAGAAAGQAAhQAA`

// `opener` is the button that opens a dialog, if there's to be one.
async function openWithChordHeld(opener) {
  const tab = await open(site, nearlyOver, 1024, 900, true)
  await tab.hold(await tab.middleOf("Main hand: 6 cards, octave 4"))
  if (opener) await tab.click(await tab.middleOf(opener))
  return tab
}

async function outcome(opener, name, way) {
  const tab = await openWithChordHeld(opener)
  await tab[way](await tab.middleOf(name))
  const seen = await tab.run(() => ({
    text: all(".deck h2, .place, .listen, .panel header, dialog h2").map(it => it.textContent),
    marked: all("[aria-pressed=true], label:has(:checked)").map(nameOf),
    canPlayLink: all(".toast").some(it => it.textContent.includes("Play it")),
    isRinging: all(".chord.held").length > 0 && all(".time").length === 0,
    files,
  }))
  await tab.close()
  return seen
}

// README.md says that these let go of keys.
const lettingGo = /^(Back a|Pass \d|Listen|Play it|Save as|Copy link|Shuffle|Start with)/

for (const opener of [null, "Arrange", "How to play"]) {
  test(`with a chord held, a finger does what a mouse does in ${opener ?? "the page"}`, async () => {
    const tab = await openWithChordHeld(opener), names = await tab.names()
    await tab.close()
    assert.ok(names.length > 0)

    // One of Arrange's twelve handles will do.
    for (const name of names.filter(name => !/^Move (?!G)/.test(name))) {
      const byMouse = await outcome(opener, name, "click")
      assert.deepEqual({ name, ...await outcome(opener, name, "tap") }, { name, ...byMouse })
      assert.equal(byMouse.isRinging, !lettingGo.test(name), `whether it rings after ${name}`)
    }
  })
}
