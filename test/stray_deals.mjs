#!/usr/bin/env node
// Looks in the built page for a press on a control that deals. A page test skips animations.
import assert from "node:assert/strict"
import { after, test } from "node:test"
import { start } from "./chromium.mjs"
import { open } from "./pointers.mjs"

const site = await start()
after(() => site.stop())

const berg = "/#7a269048b135"
const twoTaps = `${berg}NgAANwGQNgAANx9A`

// This runs in the page. It raises the deck, and stops the cards as they begin to turn up.
async function turnCards() {
  const arrow = new KeyboardEvent("keydown", { key: "ArrowUp", bubbles: true })
  document.querySelector("main").dispatchEvent(arrow)
  await new Promise(requestAnimationFrame)
  for (const animation of document.getAnimations()) animation.pause()
}

test("Listen and Spread chords work while the cards are turning up", async () => {
  for (const [x, label, isSpread] of [[1206, "Stop", false], [1019, "Listen", true]]) {
    const tab = await open(site, twoTaps, 1366, 768, false)
    await tab.run(turnCards)
    await tab.click({ x, y: 39 })
    await tab.settle()
    const seen = await tab.run(() =>
      [...all(".listen, .timeline .place span").map(nameOf), all(":checked").length > 0])
    assert.deepEqual(seen, [label, "of 2", isSpread])
    await tab.close()
  }
})
