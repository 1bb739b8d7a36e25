// Gives a tab a mouse and fingers, and finds its controls without being told what they are.

// This runs in the page.
function install() {
  // Nothing here listens, and the piano is slow to build.
  delete window.AudioContext

  window.drawn = () => new Promise(done => requestAnimationFrame(() => setTimeout(done)))
  window.all = selector => [...document.querySelectorAll(selector)]
  window.nameOf = control => control.ariaLabel ?? control.textContent.trim()
  window.controls = () => all(":is(button, label, a, input, select):not(.keys *, label *)")
    .filter(it => it.checkVisibility() && (all("dialog").length === 0 || it.closest("dialog")))
  window.middleOf = name => {
    const named = [...controls(), ...all(".keys button")].find(it => nameOf(it) === name)
    const { x, y, width, height } = named.getBoundingClientRect()
    return { x: x + width / 2, y: y + height / 2 }
  }

  window.files = 0
  const makeAddress = URL.createObjectURL
  URL.createObjectURL = file => (files++, makeAddress(file))
}

export async function open(site, path, width, height, isTouched) {
  const tab = await site.open(path, `(${install})()`)
  const screen = { width, height, deviceScaleFactor: 1, mobile: false }
  await tab.call("Emulation.setDeviceMetricsOverride", screen)
  await tab.call("Emulation.setTouchEmulationEnabled", { enabled: isTouched, maxTouchPoints: 5 })

  const touch = (type, ...touchPoints) => tab.call("Input.dispatchTouchEvent", { type, touchPoints })
  const mouse = (type, point) =>
    tab.call("Input.dispatchMouseEvent", { type, ...point, button: "left", clickCount: 1 })

  // Lets the page draw, and skips to the end of what's moving.
  const settle = () => tab.run(async () => {
    await drawn()
    for (const it of document.getAnimations()) {
      if (it.effect.getComputedTiming().endTime < Infinity) it.finish()
    }
    await drawn()
  })

  await settle()
  return {
    ...tab,
    settle,
    names: () => tab.run(() => controls().map(nameOf)),
    middleOf: name => tab.run(name => middleOf(name), name),
    hold: point => touch("touchStart", { ...point, id: 1 }),
    async tap(point) {
      for (const type of ["touchStart", "touchEnd"]) await touch(type, { ...point, id: 2 })
    },
    async click(point) {
      for (const type of ["mousePressed", "mouseReleased"]) await mouse(type, point)
    },
  }
}
