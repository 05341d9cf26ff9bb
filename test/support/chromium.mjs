// Drives the built site in a real Chromium, for what a page test can't do: open tabs at the same
// moment, and kill the browser.
import { spawn } from "node:child_process"
import { once } from "node:events"
import { mkdtempSync, readFileSync, rmSync } from "node:fs"
import { createServer } from "node:http"
import { tmpdir } from "node:os"
import { extname, join } from "node:path"
import { setTimeout as sleep } from "node:timers/promises"

const types = { ".html": "text/html", ".js": "text/javascript", ".css": "text/css", ".svg": "image/svg+xml" }

// Serves the folder until the script ends, and returns its address.
export async function serve(folder) {
  const server = createServer((request, response) => {
    const path = request.url === "/" ? "/index.html" : request.url
    try {
      const body = readFileSync(join(folder, path))
      response.writeHead(200, { "content-type": types[extname(path)] ?? "text/plain" }).end(body)
    } catch {
      response.writeHead(404).end()
    }
  })

  await once(server.listen(0, "127.0.0.1").unref(), "listening")
  return `http://127.0.0.1:${server.address().port}/`
}

export async function inFreshBrowser(steps) {
  const browser = new Browser(mkdtempSync(join(tmpdir(), "teapot-")))
  await browser.start()
  try {
    return await steps(browser)
  } finally {
    await browser.kill()
    rmSync(browser.profile, { recursive: true, force: true, maxRetries: 10 })
  }
}

class Browser {
  constructor(profile) { this.profile = profile }

  async start() {
    const flags = ["--headless", "--no-sandbox", "--remote-debugging-pipe", `--user-data-dir=${this.profile}`]
    this.process = spawn(process.env.CHROME_PATH ?? process.env.CHROME ?? "chromium", flags, {
      detached: true,
      stdio: ["ignore", "ignore", "ignore", "pipe", "pipe"],
    })
    await once(this.process, "spawn")

    this.replies = []
    let unread = ""
    this.process.stdio[4].setEncoding("utf8").on("data", text => {
      const messages = (unread + text).split("\0")
      unread = messages.pop()
      for (const message of messages.map(JSON.parse)) this.replies[message.id]?.(message)
    }).on("error", () => {})
  }

  // Kills all of this browser's processes at once, as a crash would.
  async kill() {
    const closed = once(this.process, "close")
    process.kill(-this.process.pid, "SIGKILL")
    await closed
  }

  async quit() {
    const closed = once(this.process, "close")
    this.send("Browser.close")
    await closed
  }

  async send(method, params, sessionId) {
    const reply = await new Promise(resolve => {
      const id = this.replies.push(resolve) - 1
      this.process.stdio[3].write(JSON.stringify({ id, method, params, sessionId }) + "\0")
    })
    if (reply.error) throw new Error(`${method}: ${reply.error.message}`)
    return reply.result
  }

  async open(url, { background = false } = {}) {
    const { targetId } = await this.send("Target.createTarget", { url, background })
    const { sessionId } = await this.send("Target.attachToTarget", { targetId, flatten: true })
    return new Tab(this, targetId, sessionId)
  }
}

class Tab {
  constructor(browser, targetId, sessionId) { Object.assign(this, { browser, targetId, sessionId }) }

  send(method, params) { return this.browser.send(method, params, this.sessionId) }
  show() { return this.send("Page.bringToFront") }
  close() { return this.browser.send("Target.closeTarget", { targetId: this.targetId }) }

  async evaluate(expression) {
    const reply = await this.send("Runtime.evaluate", { expression, returnByValue: true, awaitPromise: true })
    if (reply.exceptionDetails) throw new Error(reply.exceptionDetails.exception.description)
    return reply.result.value
  }

  async waitFor(selector) {
    for (const start = Date.now(); Date.now() - start < 30000; await sleep(5)) {
      if (await this.evaluate(`!!document.querySelector(${JSON.stringify(selector)})`).catch(() => false)) return
    }
    throw new Error(`${selector} never showed`)
  }

  async click(selector) {
    await this.waitFor(selector)
    await this.evaluate(`document.querySelector(${JSON.stringify(selector)}).click()`)
  }

  texts(selector) {
    return this.evaluate(`[...document.querySelectorAll(${JSON.stringify(selector)})].map(it => it.textContent)`)
  }

  async type(selector, text) {
    await this.waitFor(selector)
    await this.evaluate(`document.querySelector(${JSON.stringify(selector)}).select()`)
    await this.send("Input.insertText", { text })
  }

  // The page is emptied first, so that the old one can't be taken for the new.
  async reload() {
    await this.evaluate("document.body.replaceChildren(); location.reload()")
    await this.waitFor("main")
  }
}
