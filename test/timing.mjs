#!/usr/bin/env node
// Checks that the recording keeps time. A page test can't, since its clock stands still in a handler.
import { after, test } from "node:test"
import { start } from "./chromium.mjs"
import { playToClick } from "./recording.mjs"

const site = await start()
after(() => site.stop())

test("twelve seconds at five taps a second stay on the click", () => playToClick(site, 200, 61))
