// Records what a page sends to the loudspeaker, and picks out the pitches in it.

const sampleRate = 32_000

// This runs in the page, and gives it a context that renders into memory, whose clock moves only
// when the test waits. The browser's own audio nodes still do all the work, but what they make
// doesn't depend on how fast the machine is.
function install(sampleRate, seconds) {
  let context, rendering, isOn = false

  window.AudioContext = class extends OfflineAudioContext {
    constructor() {
      super({ numberOfChannels: 2, length: seconds * sampleRate, sampleRate })
      context = this
    }

    // As on a phone, the sound is off until the page asks for it.
    get state() { return isOn ? "running" : "suspended" }
    async resume() { isOn = true }
  }

  function go() {
    if (!isOn) throw new Error("The page hasn't turned its sound on.")
    if (rendering) OfflineAudioContext.prototype.resume.call(context)
    else rendering = context.startRendering()
  }

  window.ear = {
    async waitUntil(time) {
      const paused = context.suspend(time)
      go()
      await paused
    },
    async finish() {
      go()
      const output = await rendering
      return [0, 1].map(side => {
        const bytes = new Uint8Array(output.getChannelData(side).buffer)
        return btoa(Array.from(bytes, byte => String.fromCharCode(byte)).join(""))
      })
    },
  }
}

// Opens the page, and records this many seconds from its first note, while `play(tab, waitUntil)`
// performs. The result has the samples of the left side and of the right.
export async function record(site, path, seconds, play) {
  const tab = await site.open(path, `(${install})(${sampleRate}, ${seconds})`)
  await play(tab, time => tab.run(time => ear.waitUntil(time), time))
  const sides = await tab.run(() => ear.finish())
  await tab.close()
  return sides.map(text => new Float32Array(Uint8Array.from(Buffer.from(text, "base64")).buffer))
}

export function peak(sides) {
  const louder = (most, sample) => Math.max(most, Math.abs(sample))
  return Math.max(...sides.map(wave => wave.reduce(louder, 0)))
}

// The amplitude of one frequency over a span of seconds. A Hann window keeps out its neighbors.
export function strength(sides, hertz, from, to) {
  const first = Math.round(from * sampleRate), length = Math.round((to - from) * sampleRate)
  return Math.hypot(...sides.map(wave => {
    let across = 0, up = 0
    for (let i = 0; i < length; i++) {
      const sample = wave[first + i] * (1 - Math.cos(2 * Math.PI * i / length))
      across += sample * Math.cos(2 * Math.PI * hertz * i / sampleRate)
      up += sample * Math.sin(2 * Math.PI * hertz * i / sampleRate)
    }
    return 2 * Math.hypot(across, up) / length
  }))
}

const notes = ["C", "C♯", "D", "E♭", "E", "F", "F♯", "G", "A♭", "A", "B♭", "B"]

// Equal temperament from A4, for a name such as "B♭3".
export function hertz(name) {
  return 440 * 2 ** (Number(name.at(-1)) - 4 + (notes.indexOf(name.slice(0, -1)) - 9) / 12)
}

// How many semitones above a note its second to sixth partials are. The rest are faint.
const overtones = [12, 19, 24, 28, 31]

// The pitches that sound over a span of seconds, from the lowest up. One that's an overtone of a
// lower one is taken for part of its tone.
export function pitches(sides, from, to) {
  const names = [1, 2, 3, 4, 5, 6, 7].flatMap(octave => notes.map(note => note + octave))
  const strengths = names.map(name => strength(sides, hertz(name), from, to))

  // A semitone's neighbor leaks about a tenth of its strength, and a chord's quietest note has over
  // a third of its loudest's.
  const audible = Math.max(0.005, 0.2 * Math.max(...strengths))
  const heard = []
  for (const [i, name] of names.entries()) {
    const isOvertone = heard.some(lower => overtones.includes(i - names.indexOf(lower)))
    if (strengths[i] > audible && !isOvertone) heard.push(name)
  }
  return heard
}
