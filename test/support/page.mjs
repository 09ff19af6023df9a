// Opens the built page, and has the tools that the scripts use on it.
import assert from "node:assert/strict"
import { setTimeout as sleep } from "node:timers/promises"
import { withTab } from "./chromium.mjs"

// This runs in the page, and defines what a script's own code can call there.
function addHelpers() {
  window.buttonNamed = name => [...document.querySelectorAll("button")].find(it => (it.title || it.textContent) === name)
  window.textOf = selector => [...document.querySelectorAll(selector)].map(it => it.textContent).join("|")
  window.waitForFrames = async count => {
    for (let frame = 0; frame < count; frame++) await new Promise(requestAnimationFrame)
  }
}

// Code for the page is either its source, or a function to call there.
const sourceOf = (code, args = []) => typeof code === "function" ? `(${code})(...${JSON.stringify(args)})` : code

// What's wanted is either the reading itself, or a function that accepts it.
const fits = (reading, wanted) => typeof wanted === "function" ? wanted(reading) : reading === wanted

// Takes one reading, which has to be what's wanted.
export async function expect(what, read, wanted) {
  const reading = await read()
  assert(fits(reading, wanted), `expected that ${what}, but read ${JSON.stringify(reading)} and wanted ${wanted}`)
  console.log(`ok: ${what}`, reading)
}

// The same, but it goes on reading for up to 25 seconds.
export async function expectSoon(what, read, wanted) {
  const deadline = Date.now() + 25_000
  let reading = await read()
  while (!fits(reading, wanted) && Date.now() < deadline) reading = await sleep(30).then(read)
  await expect(what, () => reading, wanted)
}

function toolsFor(send) {
  // If the code gives a promise, this waits for it. If the code throws, so does this.
  async function run(code, ...args) {
    const { result, exceptionDetails } = await send("Runtime.evaluate", {
      expression: sourceOf(code, args), returnByValue: true, awaitPromise: true, userGesture: true,
    })
    if (exceptionDetails) throw Error(exceptionDetails.exception?.description ?? exceptionDetails.text)
    return result.value
  }

  const key = (type, code) => send("Input.dispatchKeyEvent", { type, code, key: code })
  const click = name => run(name => buttonNamed(name).click(), name)
  const focus = selector => run(selector => document.querySelector(selector).focus(), selector)
  const textOf = selector => run(selector => textOf(selector), selector)
  const readFilm = () => run(() => ({ label: textOf(".subject"), tone: document.querySelector(".slow-motion").dataset.tone }))

  // Bows to and fro until the take is as long as it can be, and leaves the arrows held.
  async function bowFullTake() {
    for (let turn = 0; turn < 16 || await textOf(".duration") !== "30.0 s"; turn++) {
      assert(turn < 30, "the take reaches 30 seconds")
      await key("keyDown", turn % 2 ? "ArrowLeft" : "ArrowRight")
      await sleep(2_000)
    }
  }

  return { send, run, key, click, focus, textOf, readFilm, bowFullTake }
}

// Calls `use` with those tools once the page has opened. `prepare` is code to run in the page before
// its own, and `size` is the window's width and height.
export async function withPage({ prepare, size, timeout }, use) {
  await withTab(process.env.SITE, async (url, send) => {
    await send("Page.enable")
    for (const code of [addHelpers, prepare].filter(Boolean)) {
      await send("Page.addScriptToEvaluateOnNewDocument", { source: sourceOf(code) })
    }
    if (size) await send("Emulation.setDeviceMetricsOverride", { ...size, deviceScaleFactor: 1, mobile: false })
    await send("Page.navigate", { url })
    const tools = toolsFor(send)
    await expectSoon("the page opens", () => tools.run(`window.textOf?.(".headline")`), "Bow lifted")
    await use(tools)
  }, timeout)
}
