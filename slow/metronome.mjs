#!/usr/bin/env node
// Plays to a click for three minutes in all. Run it with: stet build && SITE=site/tmp/site slow/metronome.mjs
import { after, test } from "node:test"
import { start } from "../test/chromium.mjs"
import { playToClick } from "../test/recording.mjs"

const site = await start()
after(() => site.stop())

test("at two taps a second, the 241st is at two minutes", () => playToClick(site, 500, 241))
test("at five taps a second, the 301st is at one minute", () => playToClick(site, 200, 301))
