#!/usr/bin/env node
// Looks in the built page for a press on a control that deals. A page test skips animations.
import assert from "node:assert/strict"
import { after, test } from "node:test"
import { start } from "./chromium.mjs"
import { berg } from "./links.mjs"
import { open } from "./pointers.mjs"

const site = await start()
after(() => site.stop())

const twoTaps = `${berg}NgAANwGQNgAANx9A`
const twoHands = `${berg}fwAA${"NgAANwGQ".repeat(4)}`

const raise = { key: "ArrowUp" }, shuffle = { key: "S", shiftKey: true }

// This runs in the page. It presses a key, and stops the cards as they begin to turn up.
async function turnCards(key) {
  all("main")[0].dispatchEvent(new KeyboardEvent("keydown", { ...key, bubbles: true }))
  await new Promise(requestAnimationFrame)
  for (const animation of document.getAnimations()) animation.pause()
}

test("Listen and Spread chords work while the cards are turning up", async () => {
  for (const [x, label, isSpread] of [[1206, "Stop", false], [1019, "Listen", true]]) {
    const tab = await open(site, twoTaps, 1366, 768, false)
    await tab.run(turnCards, raise)
    await tab.click({ x, y: 39 })
    const seen = await tab.run(() =>
      [...all(".listen, .timeline .place span").map(nameOf), all(":checked").length > 0])
    assert.deepEqual(seen, [label, "of 2", isSpread])
    await tab.close()
  }
})

// This runs in the page. It names each control that has a point at which a press would deal.
function covered(moment) {
  for (const animation of document.getAnimations()) animation.currentTime = moment
  const deals = (x, y) => document.elementFromPoint(x, y)?.closest(".deck ol, .paper, .keys")
  const across = (from, length, parts) =>
    Array.from({ length: parts + 1 }, (_, i) => from + 0.1 + i * (length - 0.2) / parts)
  return controls().filter(control => {
    const { x, y, width, height } = control.getBoundingClientRect()
    return across(x, width, 10).some(x => across(y, height, 3).some(y => deals(x, y)))
  }).map(nameOf)
}

const screens = [
  [1366, 768, false], [700, 500, false], [1024, 768, true], [390, 664, true], [844, 390, true],
]

test("no point of any control deals, at any moment of the cards' turning", async () => {
  for (const screen of screens) for (const [link, key] of [[twoHands, raise], [twoTaps, shuffle]]) {
    const tab = await open(site, link, ...screen)
    await tab.run(turnCards, key)
    for (const moment of [0, 30, 100, 200, 280, 600]) {
      const names = await tab.run(covered, moment)
      assert.deepEqual(names, [], `${names} at ${moment} ms on ${screen}`)
    }

    await tab.close()
  }
})

// `layer` holds the buttons that go away, and `opener` is the button that brings it up.
const scenes = {
  "a new piece": { link: berg, layer: ".welcome" },
  "a link's notice": { link: twoHands, layer: ".toast" },
  "a notice with Undo": { link: twoTaps, opener: "Shuffle", layer: ".toast" },
  "Arrange": { link: twoTaps, opener: "Arrange", layer: "dialog footer" },
  "How to play": { link: twoTaps, opener: "How to play", layer: "dialog" },
}

async function enter({ link, opener }, screen) {
  const tab = await open(site, link, ...screen)
  if (opener) await tab.click(await tab.middleOf(opener))
  return tab
}

// It presses near the button's foot, since that much of a notice lies on the cards.
async function outcome(scene, screen, name, times) {
  const tab = await enter(scene, screen), { x, y } = await tab.middleOf(name)
  await tab[screen[2] ? "tap" : "click"]({ x, y: y + 13 }, times)
  const seen = await tab.run(() =>
    all(".place span, .listen, .toast, dialog h2, [aria-pressed=true], :checked").map(nameOf))
  await tab.close()
  return { screen, name, seen }
}

for (const [title, scene] of Object.entries(scenes)) {
  test(`in ${title}, a double click on a button that goes away does what one click does`, async () => {
    for (const screen of [screens[0], screens[3]]) {
      const tab = await enter(scene, screen)
      const inLayer = layer => controls().filter(it => it.closest(layer)).map(nameOf)
      const names = await tab.run(inLayer, scene.layer)
      await tab.close()
      assert.ok(names.length > 0)
      for (const name of names) {
        const once = await outcome(scene, screen, name, 1)
        assert.deepEqual(await outcome(scene, screen, name, 2), once)
      }
    }
  })
}
