#!/usr/bin/env node
// Has Chromium lose and restore the built page's canvases, which a page test can't do.
import assert from "node:assert/strict"
import { spawn, spawnSync } from "node:child_process"
import fs from "node:fs"
import http from "node:http"
import os from "node:os"
import path from "node:path"
import { setTimeout as sleep } from "node:timers/promises"

const chromium = [process.env.CHROME_PATH, "chromium", "chromium-browser", "google-chrome"]
  .find(name => name && spawnSync(name, ["--version"]).status === 0)
if (!chromium) {
  fs.writeFileSync(process.env.SKIP_FILE, "There's no Chromium.")
  process.exit(0)
}

const types = { ".html": "text/html", ".js": "text/javascript", ".css": "text/css" }
const server = http.createServer((request, response) => {
  const file = path.join(process.env.SITE, request.url === "/" ? "index.html" : request.url)
  if (!fs.existsSync(file)) return response.writeHead(404).end()
  response.writeHead(200, { "content-type": types[path.extname(file)] ?? "" }).end(fs.readFileSync(file))
}).listen(0, "127.0.0.1")

const profile = fs.mkdtempSync(path.join(os.tmpdir(), "graphics-reset-"))
const browser = spawn(chromium, [
  "--headless", "--remote-debugging-pipe", `--user-data-dir=${profile}`,
  "--enable-gpu", "--use-angle=swiftshader", "--enable-unsafe-swiftshader", "--ignore-gpu-blocklist",
  "--enable-gpu-rasterization", ...(process.env.STET_NO_BROWSER_SANDBOX ? ["--no-sandbox"] : []),
], { stdio: ["ignore", "ignore", "ignore", "pipe", "pipe"] })
const closed = new Promise(resolve => browser.on("exit", resolve))

const replies = new Map()
let unread = ""
browser.stdio[4].setEncoding("utf8").on("data", text => {
  const messages = (unread + text).split("\0")
  unread = messages.pop()
  for (const message of messages.map(JSON.parse)) replies.get(message.id)?.(message)
})

async function send(method, params = {}, sessionId = undefined) {
  const id = replies.size + 1
  const reply = new Promise(resolve => replies.set(id, resolve))
  browser.stdio[3].write(JSON.stringify({ id, method, params, sessionId }) + "\0")
  const { result, error } = await reply
  assert.equal(error, undefined)
  return result
}

let session

// Calls a function in the page, and returns its result.
async function inPage(code, ...values) {
  const expression = `(${code})(...${JSON.stringify(values)})`
  const { result, exceptionDetails } =
    await send("Runtime.evaluate", { expression, awaitPromise: true, returnByValue: true }, session)
  assert.equal(exceptionDetails, undefined)
  return result.value
}

async function until(what, isTrue) {
  for (const start = Date.now(); !await isTrue(); await sleep(20)) {
    assert.ok(Date.now() - start < 120_000, `gave up waiting until ${what}`)
  }
}

const words = () => inPage(() => document.querySelector("main")?.textContent ?? "")
const press = label => inPage(
  label => [...document.querySelectorAll("button")].find(b => b.textContent === label).click(),
  label,
)

// Each canvas on the page, over black, and shrunk to 24 pixels square.
const looks = () => inPage(() => [...document.querySelectorAll("canvas")].map(canvas => {
  const pen = new OffscreenCanvas(24, 24).getContext("2d")
  pen.fillRect(0, 0, 24, 24)
  pen.imageSmoothingQuality = "high"
  pen.drawImage(canvas, 0, 0, 24, 24)
  return { name: canvas.className, pixels: [...pen.getImageData(0, 0, 24, 24).data] }
}))

// The GPU and the processor round a little differently, so this allows 16 levels of 255.
function changed(before, after) {
  return before
    .filter(({ pixels }, at) => pixels.some((level, i) => Math.abs(level - after[at].pixels[i]) > 16))
    .map(canvas => canvas.name)
}

async function atRest() {
  await until("the stall is at rest", async () => {
    const before = await looks()
    await inPage(async () => { for (let i = 0; i < 70; i++) await new Promise(requestAnimationFrame) })
    return JSON.stringify(await looks()) === JSON.stringify(before)
  })
}

async function sellTwoYards() {
  await until("the page has loaded", async () => (await words()).includes("Lower"))
  await atRest()
  await press("Lower")
  await inPage(async () => {
    const out = () => Number(document.querySelector(".count").textContent.match(/(\d+) out/)[1])
    while (out() < 77) await new Promise(requestAnimationFrame)
    document.querySelector(".till button").click()
  })
  await atRest()
  await press("Sell")
  await until("she has gone", () => inPage(() => !document.querySelector(".leaving")))
  await atRest()
  assert.match(await words(), /Buyer 2 of 8 wants 4 yards of L'œil de ma rivale.*Takings3,000 F/)
}

async function checkGpuCrash() {
  const [before, said] = [await looks(), await words()]
  assert.equal(before.length, 8)
  await inPage(() => {
    window.restored = new Set()
    document.addEventListener("contextrestored", event => restored.add(event.target), true)
  })
  await send("Browser.crashGpuProcess")
  await until("every canvas is restored", () => inPage(() => restored.size === 8))
  await sleep(2000)
  assert.deepEqual(changed(before, await looks()), [])
  assert.equal(await words(), said)
}

// A browser needn't lose them all at once. So this wipes one at a time, whatever it's for.
async function checkEachCanvas() {
  const before = await looks()

  // This finds the canvases that are off the page, by their being painted from.
  await inPage(() => {
    window.sources = new Set()
    const { drawImage } = CanvasRenderingContext2D.prototype
    CanvasRenderingContext2D.prototype.drawImage = function (source, ...place) {
      window.sources.add(source)
      drawImage.call(this, source, ...place)
    }
  })

  for (let at = 0; at < before.length + 4; at++) {
    if (at === before.length) await repaintCloth()
    await inPage(async at => {
      const canvas = [...document.querySelectorAll("canvas"), ...sources][at]
      const pen = canvas.getContext("2d")
      pen.reset()

      // Off the page, Chromium keeps a canvas's old pixels until something new is drawn.
      pen.fillRect(0, 0, 1, 1)
      pen.clearRect(0, 0, 1, 1)
      for (const name of ["contextlost", "contextrestored"]) canvas.dispatchEvent(new Event(name))
      for (let frame = 0; frame < 3; frame++) await new Promise(requestAnimationFrame)
    }, at)
    if (at >= before.length) await repaintCloth()
    assert.deepEqual(changed(before, await looks()), [], `after canvas ${at + 1} was wiped`)
  }
}

// Choosing the same cotton wakes the stall, which is painted from whichever canvases it now uses.
async function repaintCloth() {
  await inPage(() => sources.clear())
  await press("Stiff and new")
  await until("the cloth is painted", () => inPage(() => sources.size > 0))
  assert.equal(await inPage(() => sources.size), 4)
}

try {
  const { targetId } = await send("Target.createTarget", { url: "about:blank" })
  session = (await send("Target.attachToTarget", { targetId, flatten: true })).sessionId

  // A small picture is quicker to paint, on a GPU that's only software.
  const size = { width: 320, height: 320, deviceScaleFactor: 1, mobile: false }
  await send("Emulation.setDeviceMetricsOverride", size, session)
  await send("Page.navigate", { url: `http://127.0.0.1:${server.address().port}/` }, session)
  await sellTwoYards()
  await checkEachCanvas()
  await atRest()
  await checkGpuCrash()
} finally {
  send("Browser.close").catch(() => {})
  await closed
  server.close()
  fs.rmSync(profile, { recursive: true, force: true, maxRetries: 10 })
}
