// Opens the built site in Chromium, for what Stet's page tests can't set up or see.
import { spawn } from "node:child_process"
import { once } from "node:events"
import fs from "node:fs"
import http from "node:http"
import os from "node:os"
import path from "node:path"

const types = { ".html": "text/html", ".js": "text/javascript", ".css": "text/css" }

function serve(request, response) {
  const { pathname } = new URL(request.url, "http://127.0.0.1")
  const file = path.join(process.env.SITE, pathname === "/" ? "index.html" : pathname)
  if (!fs.existsSync(file)) return response.writeHead(404).end()
  response.writeHead(200, { "content-type": types[path.extname(file)] ?? "" })
  response.end(fs.readFileSync(file))
}

// Gives a function that sends one DevTools command, and waits for its answer.
function connect(chromium) {
  const waiting = new Map()
  let lastId = 0, unread = ""
  chromium.stdio[4].setEncoding("utf8").on("data", text => {
    const messages = (unread + text).split("\0")
    unread = messages.pop()
    for (const message of messages.map(it => JSON.parse(it))) waiting.get(message.id)?.(message)
  })

  return (method, params, sessionId) => new Promise((resolve, reject) => {
    waiting.set(++lastId, it => it.error ? reject(new Error(it.error.message)) : resolve(it.result))
    chromium.stdio[3].write(JSON.stringify({ id: lastId, method, params, sessionId }) + "\0")
  })
}

// Calls `use` with a function that opens an address in a fresh browser, with some media features.
export async function withChromium(use) {
  const server = http.createServer(serve).listen(0, "127.0.0.1")
  await once(server, "listening")
  const profile = fs.mkdtempSync(path.join(os.tmpdir(), "bowls-"))
  const flags = ["--headless", "--remote-debugging-pipe", `--user-data-dir=${profile}`]

  // As root, Chromium won't start with its sandbox.
  if (process.getuid() === 0) flags.push("--no-sandbox")
  const stdio = ["ignore", "ignore", "ignore", "pipe", "pipe"]
  const chromium = spawn(process.env.CHROME_PATH ?? "chromium", flags, { stdio, timeout: 300_000 })
  const send = connect(chromium)
  const site = `http://127.0.0.1:${server.address().port}`
  try {
    await use((address, media) => open(send, site + address, media))
  } finally {
    send("Browser.close")
    await once(chromium, "exit")
    server.close()
    fs.rmSync(profile, { recursive: true, force: true, maxRetries: 5 })
  }
}

async function open(send, url, media) {
  const { browserContextId } = await send("Target.createBrowserContext")
  const { targetId } = await send("Target.createTarget", { url: "about:blank", browserContextId })
  const { sessionId } = await send("Target.attachToTarget", { targetId, flatten: true })
  const command = (method, params) => send(method, params, sessionId)
  const screen = { width: 1440, height: 1000, deviceScaleFactor: 2, mobile: false }
  const features = Object.entries(media).map(([name, value]) => ({ name, value }))
  await command("Emulation.setDeviceMetricsOverride", screen)
  await command("Emulation.setEmulatedMedia", { features })
  await command("Page.navigate", { url })

  // Runs a function in the page.
  async function run(code, ...args) {
    const expression = `(${code})(...${JSON.stringify(args)})`
    const options = { expression, awaitPromise: true, returnByValue: true }
    const answer = await command("Runtime.evaluate", options)
    if (answer.exceptionDetails) throw new Error(answer.exceptionDetails.exception.description)
    return answer.result.value
  }

  // Waits for the control that has this label, presses it, and lets the page be drawn.
  const click = label => run(async label => {
    const frame = () => new Promise(requestAnimationFrame)
    const find = () => [...document.querySelectorAll("button:enabled, input:enabled")]
      .find(it => (it.ariaLabel ?? it.textContent.trim()) === label)
    while (!find()) await frame()
    find().click()
    for (let count = 0; count < 3; count++) await frame()
    await Promise.allSettled(document.getAnimations().map(it => it.finished))
  }, label)

  // The brightness of each pixel in each box, from 0 to 1, as contrast is reckoned.
  async function brightness(boxes) {
    const { data } = await command("Page.captureScreenshot")
    return run(async (data, boxes) => {
      const bytes = Uint8Array.from(atob(data), it => it.charCodeAt(0))
      const picture = await createImageBitmap(new Blob([bytes]))
      const pen = new OffscreenCanvas(picture.width, picture.height).getContext("2d")
      pen.drawImage(picture, 0, 0)
      const linear = part => part <= 10 ? part / 3294 : ((part / 255 + 0.055) / 1.055) ** 2.4
      return boxes.map(({ x, y, width, height }) => {
        const area = [x, y, width, height].map(it => it * devicePixelRatio)
        const parts = Array.from(pen.getImageData(...area).data, linear)
        return Array.from({ length: parts.length / 4 }, (_, at) =>
          0.2126 * parts[4 * at] + 0.7152 * parts[4 * at + 1] + 0.0722 * parts[4 * at + 2])
      })
    }, data, boxes)
  }

  const boxes = selector => run(
    css => [...document.querySelectorAll(css)].map(it => it.getBoundingClientRect().toJSON()),
    selector,
  )

  return { run, click, boxes, brightness }
}
