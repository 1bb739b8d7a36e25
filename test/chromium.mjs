// Opens the built site in Chromium, for a script that has to look where a page test can't.
import { spawn } from "node:child_process"
import { once } from "node:events"
import { existsSync, mkdtempSync, readFileSync, rmSync } from "node:fs"
import { createServer } from "node:http"
import { tmpdir } from "node:os"
import { delimiter, extname, join } from "node:path"

const types = { ".html": "text/html", ".js": "text/javascript", ".svg": "image/svg+xml" }

async function serve(folder) {
  const server = createServer((request, response) => {
    const path = new URL(request.url, "http://site").pathname
    const file = join(folder, path === "/" ? "index.html" : path)
    if (!existsSync(file)) return response.writeHead(404).end()
    response.writeHead(200, { "content-type": types[extname(file)] ?? "text/plain" })
    response.end(readFileSync(file))
  })
  await once(server.listen(0, "127.0.0.1"), "listening")
  return server
}

function findChromium() {
  const names = ["chrome-headless-shell", "chromium", "chromium-browser", "google-chrome"]
  const folders = process.env.PATH.split(delimiter)
  const onPath = names.flatMap(name => folders.map(folder => join(folder, name))).find(existsSync)
  const found = process.env.CHROME_PATH ?? onPath
  if (!found) throw new Error("Chromium isn't on PATH, and CHROME_PATH isn't set.")
  return found
}

// The DevTools protocol is JSON on two pipes, with a zero byte after each message.
function connect(chromium) {
  const waiting = new Map()
  let unread = "", lastId = 0
  chromium.stdio[4].setEncoding("utf8").on("data", text => {
    const messages = (unread + text).split("\0")
    unread = messages.pop()
    for (const { id, result, error } of messages.map(message => JSON.parse(message))) {
      if (error) waiting.get(id).reject(new Error(error.message))
      else waiting.get(id)?.resolve(result)
    }
  })
  chromium.on("exit", () => waiting.forEach(call => call.reject(new Error("Chromium has ended."))))

  return (method, params = {}, sessionId) => new Promise((resolve, reject) => {
    waiting.set(++lastId, { resolve, reject })
    chromium.stdio[3].write(JSON.stringify({ id: lastId, method, params, sessionId }) + "\0")
  })
}

// `prepare` is a script that runs before the page's own.
async function openTab(send, address, prepare) {
  const { targetId } = await send("Target.createTarget", { url: "about:blank" })
  const { sessionId } = await send("Target.attachToTarget", { targetId, flatten: true })
  const call = (method, params) => send(method, params, sessionId)

  // Runs a function in the page, and gives its result.
  async function run(code, ...args) {
    const expression = `(${code})(...${JSON.stringify(args)})`
    const options = { expression, awaitPromise: true, returnByValue: true }
    const reply = await call("Runtime.evaluate", options)
    if (reply.exceptionDetails) throw new Error(reply.exceptionDetails.exception.description)
    return reply.result.value
  }

  await call("Page.enable")
  await call("Emulation.setFocusEmulationEnabled", { enabled: true })
  await call("Page.addScriptToEvaluateOnNewDocument", { source: prepare })
  await call("Page.navigate", { url: address })
  await run(async () => {
    while (!document.querySelector("main")) await new Promise(requestAnimationFrame)
  })

  // `code` is the key's place on the keyboard, such as "KeyH".
  const key = type => code => call("Input.dispatchKeyEvent", { type, code })
  const close = () => send("Target.closeTarget", { targetId })
  return { run, call, close, keyDown: key("rawKeyDown"), keyUp: key("keyUp") }
}

// Serves the site and starts Chromium. `open(path, prepare)` gives a tab, and `stop` ends them all.
export async function start() {
  const server = await serve(process.env.SITE)
  const origin = `http://127.0.0.1:${server.address().port}`
  const profile = mkdtempSync(join(tmpdir(), "piano-"))
  const flags = ["--headless", "--remote-debugging-pipe", `--user-data-dir=${profile}`]
  if (process.env.STET_NO_BROWSER_SANDBOX) flags.push("--no-sandbox")
  const stdio = ["ignore", "ignore", "ignore", "pipe", "pipe"]
  const chromium = spawn(findChromium(), flags, { stdio })
  const send = connect(chromium)

  return {
    open: (path, prepare) => openTab(send, origin + path, prepare),
    async stop() {
      await Promise.allSettled([once(chromium, "exit"), send("Browser.close")])
      server.close()
      rmSync(profile, { recursive: true, force: true, maxRetries: 10 })
    },
  }
}
