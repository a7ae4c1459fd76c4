// Separate tabs of the built site, in Chromium on the real clock. A page test takes its steps one
// at a time, so it can't have one tab save while another is busy.
import { spawn } from "node:child_process"
import { mkdtempSync, readFileSync, rmSync } from "node:fs"
import { createServer } from "node:http"
import { tmpdir } from "node:os"
import { extname, join } from "node:path"
import { setTimeout as sleep } from "node:timers/promises"

const site = process.env.SITE ?? "site/tmp/site"
const types = { ".html": "text/html", ".js": "text/javascript", ".svg": "image/svg+xml" }

const server = createServer((request, reply) => {
  const file = request.url == "/" ? "index.html" : request.url
  try {
    const body = readFileSync(join(site, file))
    reply.writeHead(200, { "content-type": types[extname(file)] ?? "text/plain" }).end(body)
  } catch {
    reply.writeHead(404).end()
  }
})
await new Promise(done => server.listen(0, "127.0.0.1", done))
const origin = `http://127.0.0.1:${server.address().port}`

const profile = mkdtempSync(join(tmpdir(), "frost-"))
const chromium = spawn(
  process.env.CHROME ?? process.env.CHROME_PATH ?? "chromium",
  ["--headless", "--no-sandbox", "--remote-debugging-pipe", `--user-data-dir=${profile}`],
  { stdio: ["ignore", "ignore", "ignore", "pipe", "pipe"] },
)

const awaited = new Map()
let lastId = 0
let unread = ""
chromium.stdio[4].setEncoding("utf8").on("data", text => {
  const messages = (unread + text).split("\0")
  unread = messages.pop()
  for (const message of messages.map(it => JSON.parse(it))) awaited.get(message.id)?.(message)
})

async function send(method, params = {}, sessionId) {
  const id = ++lastId
  chromium.stdio[3].write(JSON.stringify({ id, method, params, sessionId }) + "\0")
  const { result, error } = await new Promise(done => awaited.set(id, done))
  if (error) throw new Error(`${method}: ${error.message}`)
  return result
}

const noteSaves = `{
  const setItem = Storage.prototype.setItem
  window.saves = []
  Storage.prototype.setItem = function (key, text) {
    setItem.call(this, key, text)
    if (key == "issued") saves.push(Date.now())
  }
}`

class Tab {
  constructor(session) { this.send = (method, params) => send(method, params, session) }

  async run(code, ...values) {
    const expression = `(${code})(...${JSON.stringify(values)})`
    const reply = await this.send("Runtime.evaluate", { expression, returnByValue: true })
    if (reply.exceptionDetails) throw new Error(reply.result.description)
    return reply.result.value
  }

  visit(address) { return this.send("Page.navigate", { url: origin + address }) }

  async reload() {
    await this.run(() => document.body.replaceChildren())
    await this.send("Page.reload")
    await this.until("h2")
  }

  texts(selector) {
    return this.run(it => [...document.querySelectorAll(it)].map(e => e.textContent), selector)
  }

  // Waits for an element that has these words, and gives all of its text.
  async until(selector, words = "") {
    for (const start = Date.now(); Date.now() - start < 60_000; await sleep(10)) {
      const found = (await this.texts(selector).catch(() => [])).find(it => it.includes(words))
      if (found != undefined) return found
    }

    throw new Error(`no ${selector} says "${words}"`)
  }

  // When this tab last saved the register, if it has.
  async savedAt() { return (await this.run(() => saves)).at(-1) }

  // These two give a point on the screen, which can be pressed while the tab is too busy to ask.
  async button(label) {
    await this.until("button", label)
    return this.run(label => {
      const button = [...document.querySelectorAll("button")].find(it => it.textContent == label)
      const box = button.getBoundingClientRect()
      return { x: box.x + box.width / 2, y: box.y + box.height / 2 }
    }, label)
  }

  onGlass(across, down) {
    return this.run((across, down) => {
      const point = new DOMPoint(across, down)
      const { x, y } = point.matrixTransform(document.querySelector("#glass").getScreenCTM())
      return { x, y }
    }, across, down)
  }

  mouse(type, point) {
    return this.send("Input.dispatchMouseEvent", { type, ...point, button: "left", clickCount: 1 })
  }

  hold(from, to) {
    return Promise.all([this.mouse("mousePressed", from), this.mouse("mouseMoved", to)])
  }

  letGo(point) { return this.mouse("mouseReleased", point) }
  drag(from, to) { return Promise.all([this.hold(from, to), this.letGo(to)]) }
  press(point) { return Promise.all([this.mouse("mousePressed", point), this.letGo(point)]) }

  // It doesn't use the mouse, whose second press in the same place would be dropped as a slip.
  async click(label) {
    await this.until("button", label)
    await this.run(label => {
      [...document.querySelectorAll("button")].find(it => it.textContent == label).click()
    }, label)
  }
}

// Runs a check in a fresh browser, and reports it. `work` is given two blank tabs, each in a window
// of its own, and may return a remark.
export async function check(title, work) {
  const { browserContextId } = await send("Target.createBrowserContext")
  const open = async () => {
    const window = { url: "about:blank", newWindow: true, width: 1400, height: 1100 }
    const { targetId } = await send("Target.createTarget", { ...window, browserContextId })
    const tab = new Tab((await send("Target.attachToTarget", { targetId, flatten: true })).sessionId)
    await tab.send("Page.enable")
    await tab.send("Page.addScriptToEvaluateOnNewDocument", { source: noteSaves })
    return tab
  }

  try {
    console.log(`ok      ${title}`, (await work(await open(), await open())) ?? "")
  } catch (error) {
    console.log(`FAILED  ${title}: ${error.message.replace(/\s+/g, " ")}`)
    process.exitCode = 1
  }

  await send("Target.disposeBrowserContext", { browserContextId })
}

export async function finish() {
  const gone = new Promise(done => chromium.on("exit", done))
  send("Browser.close")
  await gone
  server.close()
  rmSync(profile, { recursive: true, force: true, maxRetries: 10 })
}

export const linkTo = charter =>
  `/#commission=${Buffer.from(JSON.stringify(charter)).toString("base64url")}`

const guide = (x1, y1, x2, y2) =>
  ({ start: { x: x1, y: y1 }, end: { x: x2, y: y2 }, bend_x: 0, bend_y: 0 })

export const shortWay = {
  terms: {
    title: "The Short Way", line: "N1", bead_x: 100, ladybird_x: 520, mist: 1000, specks: 3,
    scratch: 1500, passengers: [], notices: [], graffiti: { specks: [], guides: [] },
  },
  chiefs_plan: { specks: [{ x: 250, y: 170 }], guides: [guide(70, 110, 430, 230)] },
}

// Its trial is slow, since it has a hundred short guides that are dusted and under a breather.
const stubs = { specks: [{ x: 710, y: 300 }], guides: Array(50).fill(guide(700, 300, 720, 300)) }
export const heavyWay = {
  terms: {
    ...shortWay.terms,
    title: "The Heavy Way",
    passengers: [{ name: "Al", effect: "breath", x: 710, y: 300, radius: 150, start: 0, end: 360 }],
    graffiti: stubs,
  },
  chiefs_plan: {
    specks: shortWay.chiefs_plan.specks,
    guides: [...shortWay.chiefs_plan.guides, ...stubs.guides],
  },
}
