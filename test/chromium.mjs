// Serves a built site, and drives Chromium over its debugging pipe.
import { spawn } from "node:child_process"
import { once } from "node:events"
import { existsSync, mkdtempSync, readFileSync } from "node:fs"
import { rm } from "node:fs/promises"
import { createServer } from "node:http"
import { tmpdir } from "node:os"
import { delimiter, extname, join } from "node:path"

const types = { ".html": "text/html", ".js": "text/javascript", ".svg": "image/svg+xml" }

function findChromium() {
  const names = ["chromium", "chromium-browser", "google-chrome", "chrome-headless-shell"]
  const onPath = process.env.PATH.split(delimiter).flatMap(dir => names.map(name => join(dir, name)))
  const found = process.env.CHROME ?? process.env.CHROME_PATH ?? onPath.find(existsSync)
  if (!found) throw new Error("Chromium isn't on PATH, and CHROME_PATH isn't set")
  return found
}

// `work` gets a function that opens a tab, each in a browser that has nothing saved.
export async function withChromium(site, work) {
  const server = createServer((request, response) => {
    const { pathname } = new URL(request.url, "http://localhost")
    const file = join(site, pathname === "/" ? "index.html" : pathname)
    if (!existsSync(file)) return response.writeHead(404).end()
    response.writeHead(200, { "content-type": types[extname(file)] ?? "text/plain" })
    response.end(readFileSync(file))
  })
  await once(server.listen(0, "127.0.0.1"), "listening")
  const origin = `http://127.0.0.1:${server.address().port}`

  // Chromium's sandbox can't start as root, and it only loads our own site.
  const profile = mkdtempSync(join(tmpdir(), "coats-"))
  const flags = ["--headless", "--remote-debugging-pipe", `--user-data-dir=${profile}`]
  if (process.getuid?.() === 0) flags.push("--no-sandbox")
  const child = spawn(findChromium(), flags, {
    stdio: ["ignore", "ignore", "ignore", "pipe", "pipe"],
    timeout: 300_000,
  })
  const exited = once(child, "exit")

  const waiting = new Map()
  let lastId = 0, unread = ""
  child.stdio[4].setEncoding("utf8").on("data", chunk => {
    const messages = (unread + chunk).split("\0")
    unread = messages.pop()
    for (const message of messages.map(text => JSON.parse(text))) waiting.get(message.id)?.(message)
  })

  async function send(method, params = {}, sessionId) {
    const id = ++lastId
    child.stdio[3].write(JSON.stringify({ id, method, params, sessionId }) + "\0")
    const reply = await Promise.race([new Promise(resolve => waiting.set(id, resolve)), exited])
    if (!reply.result) throw new Error(`${method} failed: ${reply.error?.message ?? "Chromium quit"}`)
    return reply.result
  }

  async function openTab() {
    const browser = await send("Target.createBrowserContext")
    const { targetId } = await send("Target.createTarget", { url: "about:blank", ...browser })
    const { sessionId } = await send("Target.attachToTarget", { targetId, flatten: true })
    return new Tab(origin, (method, params) => send(method, params, sessionId))
  }

  try {
    await work(openTab)
  } finally {
    // Asking it to close, and not killing it, ends its other processes before their folder goes.
    child.stdio[3].write(JSON.stringify({ id: ++lastId, method: "Browser.close" }) + "\0")
    await exited
    server.close()
    await rm(profile, { recursive: true, force: true, maxRetries: 10 })
  }
}

class Tab {
  constructor(origin, send) { Object.assign(this, { origin, send }) }

  // Calls a function in the page.
  async run(code, ...args) {
    const expression = `(${code})(...${JSON.stringify(args)})`
    const { result, exceptionDetails } =
      await this.send("Runtime.evaluate", { expression, awaitPromise: true, returnByValue: true })
    if (exceptionDetails) throw new Error(exceptionDetails.exception.description)
    return result.value
  }

  async until(what, code, ...args) {
    for (const end = Date.now() + 30_000; !(await this.run(code, ...args));) {
      if (Date.now() > end) throw new Error(`Gave up waiting for ${what}`)
      await new Promise(resolve => setTimeout(resolve, 20))
    }
  }

  async visit(path) {
    await this.send("Page.navigate", { url: this.origin + path })
    await this.until("the page", () => !!document.querySelector("main") && !location.search)
  }

  // Presses each of the buttons in turn, by its label, its text or a class such as ".go".
  async click(...labels) {
    for (const label of labels) {
      await this.until(`"${label}"`, label => {
        const button = [...document.querySelectorAll("button:enabled")].find(it =>
          label.startsWith(".") ? it.matches(label) : (it.ariaLabel ?? it.textContent.trim()) === label)
        button?.click()
        return !!button
      }, label)
    }
  }
}
