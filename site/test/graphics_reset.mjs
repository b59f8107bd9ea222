#!/usr/bin/env node
// Kills Chromium's GPU process under the built site, which wipes every canvas. A page test can't
// do that. Once the canvases are back, the window has to look just as it did, with no key pressed.
import assert from "node:assert/strict"
import { spawn } from "node:child_process"
import { once } from "node:events"
import { existsSync, mkdtempSync, readFileSync, rmSync } from "node:fs"
import { createServer } from "node:http"
import { tmpdir } from "node:os"
import { extname, join } from "node:path"
import { setTimeout as sleep } from "node:timers/promises"

const types = { ".html": "text/html", ".js": "text/javascript", ".svg": "image/svg+xml" }
const server = createServer((request, response) => {
  const file = join(process.env.SITE, request.url == "/" ? "index.html" : request.url)
  if (!existsSync(file)) return response.writeHead(404).end()
  response.writeHead(200, { "content-type": types[extname(file)] }).end(readFileSync(file))
}).listen(0, "127.0.0.1")

const profile = mkdtempSync(join(tmpdir(), "graphics-reset-"))
const chromium = spawn(
  process.env.CHROME_PATH ?? "chromium",
  [
    "--headless",
    "--remote-debugging-pipe",
    `--user-data-dir=${profile}`,
    // These put the canvases on a GPU that's drawn in software, and keep them there.
    "--use-angle=swiftshader",
    "--ignore-gpu-blocklist",
    "--enable-unsafe-swiftshader",
    "--enable-gpu-rasterization",
    "--disable-gpu-process-crash-limit",
    // Root can't have Chromium's sandbox.
    ...(process.getuid() == 0 ? ["--no-sandbox"] : []),
  ],
  { stdio: ["ignore", "ignore", "ignore", "pipe", "pipe"], timeout: 300_000 },
)

// DevTools' messages are JSON, with a zero byte after each.
const replies = []
let unread = ""
chromium.stdio[4].setEncoding("utf8").on("data", text => {
  const messages = (unread + text).split("\0")
  unread = messages.pop()
  for (const message of messages.map(it => JSON.parse(it))) replies[message.id]?.(message)
})

let sessionId
async function send(method, params = {}) {
  const { result, error } = await new Promise(resolve => {
    const id = replies.push(resolve) - 1
    const session = method.startsWith("Browser.") ? undefined : sessionId
    chromium.stdio[3].write(JSON.stringify({ id, method, params, sessionId: session }) + "\0")
  })
  assert.ifError(error ?? result.exceptionDetails)
  return result
}

async function evaluate(expression) {
  const options = { expression, awaitPromise: true, returnByValue: true }
  return (await send("Runtime.evaluate", options)).result.value
}

async function waitUntil(condition) {
  for (let tries = 0; !(await evaluate(condition)); tries++) {
    assert(tries < 600, `${condition} never came true`)
    await sleep(100)
  }
}

const waitFor = text => waitUntil(`document.body?.innerText.includes("${text}")`)

async function type(letters) {
  for (const key of letters) await send("Input.dispatchKeyEvent", { type: "keyDown", key })
}

const click = label => evaluate(`[...document.querySelectorAll("button")]
  .find(button => (button.ariaLabel ?? button.textContent) == "${label}").click()`)

// Reading a canvas's pixels could move it off the GPU, so this takes a picture of the window.
async function picture() {
  for (let frame = 0; frame < 3; frame++) await evaluate("new Promise(requestAnimationFrame)")
  await waitUntil("document.getAnimations().length == 0")
  return (await send("Page.captureScreenshot")).data
}

// How far apart two pictures are at their most different pixel, from 0 to 255. It runs in the page.
async function distance(...pictures) {
  const [one, other] = await Promise.all(pictures.map(async png => {
    const bytes = Uint8Array.from(atob(png), char => char.charCodeAt(0))
    const image = await createImageBitmap(new Blob([bytes]))
    const canvas = new OffscreenCanvas(image.width, image.height)
    const pen = canvas.getContext("2d", { willReadFrequently: true })
    pen.drawImage(image, 0, 0)
    return pen.getImageData(0, 0, image.width, image.height).data
  }))
  return one.reduce((most, level, i) => Math.max(most, Math.abs(level - other[i])), 0)
}

// A soft edge can come out up to 5 levels different when it's drawn again. A cell's dot is 30 from
// the sand, and a dune more.
const unnoticeable = 12

async function resetGraphics() {
  await evaluate("restored.clear()")
  await send("Browser.crashGpuProcess")
  await waitUntil(`[...document.querySelectorAll("canvas")].every(it => restored.has(it))`)
}

const phone = { width: 390, height: 800, deviceScaleFactor: 2, mobile: true }
const faults = []
async function expectToComeBack(screen) {
  const before = await picture()
  await resetGraphics()
  const change = await evaluate(`(${distance})("${before}", "${await picture()}")`)
  if (!(change <= unnoticeable)) faults.push(screen)
}

try {
  const { targetId } = await send("Target.createTarget", { url: "about:blank" })
  sessionId = (await send("Target.attachToTarget", { targetId, flatten: true })).sessionId

  // With reduced motion, nothing in the picture moves by itself.
  const features = [{ name: "prefers-reduced-motion", value: "reduce" }]
  await send("Emulation.setEmulatedMedia", { features })
  await send("Emulation.setFocusEmulationEnabled", { enabled: true })
  await send("Page.navigate", { url: `http://127.0.0.1:${server.address().port}/` })
  await waitFor("First Flutter")
  await evaluate(`restored = new Set()
    addEventListener("contextrestored", event => restored.add(event.target), true)`)

  await type("car")
  await waitFor("Keep going.")
  await expectToComeBack("the game")
  const texts = `[...document.querySelectorAll(".tiles, .mind strong")].map(it => it.textContent)`
  assert.deepEqual(await evaluate(texts), ["CAR", "CARP", "6 "])

  await click("Beaches")
  await click("Make a beach")
  await waitFor("Par 3")
  await expectToComeBack("the maker")
  await waitFor("Par 3")

  // The same canvases again, and each other screen that has one.
  await evaluate(`document.querySelector(".pin").focus()`)
  await expectToComeBack("the maker with a dune chosen")
  await click("Try it")
  await waitFor("Trial:")
  await expectToComeBack("a trial")
  await send("Emulation.setDeviceMetricsOverride", phone)
  await expectToComeBack("a trial on a phone")
  await click("Back to the maker")
  await expectToComeBack("the maker after a trial")
  await click("Back to the game")
  await type("pet puffin whisker ")
  await waitFor("3 chicks hatched!")
  await expectToComeBack("an ending")
  await click("Next beach")
  await expectToComeBack("another beach")

  assert.equal(faults.join(", "), "", `These didn't come back: ${faults.join(", ")}`)
} finally {
  server.close()
  send("Browser.close")
  await once(chromium, "exit")
  rmSync(profile, { recursive: true, force: true, maxRetries: 5 })
}
