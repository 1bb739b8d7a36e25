// Gives a tab a mouse and fingers, and finds its controls without being told what they are.

// This runs in the page.
function install() {
  // Nothing here listens, and the piano is slow to build.
  delete window.AudioContext

  window.drawn = () => new Promise(done => requestAnimationFrame(() => setTimeout(done)))
  window.all = selector => [...document.querySelectorAll(selector)]
  window.nameOf = control => control.ariaLabel ?? control.textContent.trim()
  window.controls = () => all(":is(button, label, a, input, select):not(.keys *, label *)")
    .filter(it => it.checkVisibility() && (all("dialog").length === 0 || it.closest("dialog")))
  window.middleOf = name => {
    const named = [...controls(), ...all(".keys button")].find(it => nameOf(it) === name)
    const { x, y, width, height } = named.getBoundingClientRect()
    return { x: x + width / 2, y: y + height / 2 }
  }

  window.files = 0
  const makeAddress = URL.createObjectURL
  URL.createObjectURL = file => (files++, makeAddress(file))
}

export async function open(site, path, width, height, isTouched) {
  const tab = await site.open(path, `(${install})()`)
  const screen = { width, height, deviceScaleFactor: 1, mobile: false }
  await tab.call("Emulation.setDeviceMetricsOverride", screen)
  await tab.call("Emulation.setTouchEmulationEnabled", { enabled: isTouched, maxTouchPoints: 5 })

  // Lets the page draw, and skips to the end of what's moving.
  const settle = () => tab.run(async () => {
    await drawn()
    for (const it of document.getAnimations()) {
      if (it.effect.getComputedTiming().endTime < Infinity) it.finish()
    }
    await drawn()
  })

  const touch = (type, point, id, timestamp) =>
    tab.call("Input.dispatchTouchEvent", { type, touchPoints: [{ ...point, id }], timestamp })
  const mouse = (type, point, clickCount, timestamp) =>
    tab.call("Input.dispatchMouseEvent", { type, ...point, button: "left", clickCount, timestamp })

  // The page settles after each press. However long that takes, it's told that those of a double
  // click were 50 ms apart, and any others a second.
  let now = Date.now() / 1000
  const pressing = (types, send) => async (point, times = 1) => {
    now += 1
    for (let count = 1; count <= times; count++, now += 0.05) {
      for (const type of types) await send(type, point, count, now)
      await settle()
    }
  }

  await settle()
  return {
    ...tab,
    names: () => tab.run(() => controls().map(nameOf)),
    middleOf: name => tab.run(name => middleOf(name), name),
    hold: point => touch("touchStart", point, 1),
    tap: pressing(["touchStart", "touchEnd"], (type, point) => touch(type, point, 2, now)),
    click: pressing(["mousePressed", "mouseReleased"], mouse),
  }
}
