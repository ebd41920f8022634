#!/usr/bin/env node
// Prints from Chromium itself during an entry. A page test lets the page settle before it looks, but
// paper has only what's drawn by the end of beforeprint.
import assert from "node:assert/strict"
import { spawn } from "node:child_process"
import { once } from "node:events"
import { existsSync, mkdtempSync, readFileSync } from "node:fs"
import { rm } from "node:fs/promises"
import { createServer } from "node:http"
import { tmpdir } from "node:os"
import { extname, join } from "node:path"
import { setTimeout as sleep } from "node:timers/promises"

const types = { ".html": "text/html", ".js": "text/javascript", ".css": "text/css" }
const server = createServer((request, response) => {
  const file = join(process.env.SITE, request.url === "/" ? "index.html" : request.url)
  if (!existsSync(file)) return response.writeHead(404).end()
  response.writeHead(200, { "content-type": types[extname(file)] ?? "" }).end(readFileSync(file))
})
await once(server.listen(0, "127.0.0.1"), "listening")

const profile = mkdtempSync(join(tmpdir(), "print-"))
const flags = ["--headless", "--no-sandbox", "--remote-debugging-pipe", "--window-size=1400,1000"]
const chromium = spawn(process.env.CHROME_PATH ?? "chromium", [...flags, `--user-data-dir=${profile}`], {
  stdio: ["ignore", "ignore", "ignore", "pipe", "pipe"],
})

// Each message of the DevTools protocol is JSON, and ends with a zero byte.
const waiting = []
let unread = "", sessionId
chromium.stdio[4].setEncoding("utf8").on("data", text => {
  const messages = (unread + text).split("\0")
  unread = messages.pop()
  for (const { id, result } of messages.map(it => JSON.parse(it))) waiting[id]?.(result)
})

const send = (method, params) => new Promise(resolve => {
  const id = waiting.push(resolve) - 1
  chromium.stdio[3].write(JSON.stringify({ id, method, params, sessionId }) + "\0")
})

// Runs an expression in the page until it gives something, since what it needs may not be drawn yet.
async function inPage(expression) {
  for (let tries = 0; tries < 600; tries++) {
    const answer = await send("Runtime.evaluate", { expression, returnByValue: true })
    if (answer?.result.value) return answer.result.value
    await sleep(100)
  }

  assert.fail(`The page never had an answer to ${expression}`)
}

const find = (tags, text) =>
  `[...document.querySelectorAll("${tags}")].find(it => it.innerText.trim().startsWith("${text}"))`

const click = label => inPage(`${find("button, [role=menuitem], [role=tab]", label)}.click(), true`)

// Returns the sheets' text. The listener that reads it comes after the page's own.
async function printWhileTyping(label, text) {
  await inPage(`${find("label", label)}.control.focus(), document.activeElement.select(), true`)
  await send("Input.insertText", { text })
  await inPage(`addEventListener("beforeprint", () => {
    window.paper = document.querySelector(".sheets")?.textContent ?? "no sheets"
  }, { once: true }), true`)
  await send("Page.printToPDF")
  return inPage("window.paper")
}

try {
  const url = `http://127.0.0.1:${server.address().port}/`
  const { targetId } = await send("Target.createTarget", { url })
  sessionId = (await send("Target.attachToTarget", { targetId, flatten: true })).sessionId

  for (const label of ["Examples", "Gate with three routes", "Site", "Gatehouse"]) await click(label)
  assert.match(await printWhileTyping("South", "2"), /^2 of 3 routes fail/)

  // Printing takes this field away, with the rest of its tab.
  await inPage(`document.querySelector("[aria-label=Undo]").click(), true`)
  await click("Site")
  const paper = await printWhileTyping("Wanted clearance", "1")
  assert.match(paper, /^Every route passes, but 3 are tight/)
  assert.match(paper, /Wanted clearance: 1 m/)
} finally {
  sessionId = undefined
  send("Browser.close")
  await once(chromium, "exit")
  server.close().closeAllConnections()

  // Chromium's helpers can still be writing there for a moment.
  await rm(profile, { recursive: true, maxRetries: 10 })
}
