#!/usr/bin/env node
// Looks at the built page in high-contrast themes, which a page test can't turn on.
import assert from "node:assert/strict"
import { setTimeout as sleep } from "node:timers/promises"
import { withTab } from "./support/chromium.mjs"
import { addInk, callInk, contrastOf } from "./support/ink.mjs"

const plain = 3
const tones = ["clean", "whistle", "crunch", "none"]

await withTab(process.env.SITE, async (url, send) => {
  const key = (type, code) => send("Input.dispatchKeyEvent", { type, code, key: code })
  const run = expression => send("Runtime.evaluate", { expression, userGesture: true })
  const click = name => run(`[...document.querySelectorAll("button")].find(it => (it.title || it.textContent) === "${name}").click()`)
  const holdAt = (...selectors) => callInk(send, "holdAt", selectors)
  const release = () => callInk(send, "release")
  const setTheme = theme => send("Emulation.setEmulatedMedia", {
    features: theme ? [{ name: "forced-colors", value: "active" }, { name: "prefers-color-scheme", value: theme }] : [],
  })

  async function bowUntil(arrow, ...selectors) {
    await key("keyDown", arrow)
    await holdAt(...selectors)
    await release()
    await sleep(300)
    await key("keyUp", arrow)
  }

  async function changePressure(steps) {
    for (let step = 0; step < Math.abs(steps); step++) await key("keyDown", steps > 0 ? "ArrowUp" : "ArrowDown")
  }

  async function expectPlain(what, parts) {
    const faint = []
    for (const theme of ["dark", "light"]) {
      await setTheme(theme)
      for (const part of parts) {
        const contrast = await contrastOf(send, part)
        if (contrast < plain) faint.push(`${theme}: ${part.join(" ")} has a contrast of ${contrast.toFixed(1)}`)
      }
    }
    assert.deepEqual(faint, [], `${what}:\n${faint.join("\n")}`)
    console.log(`ok: ${what}`)
  }

  await send("Page.enable")
  await send("Page.addScriptToEvaluateOnNewDocument", { source: `(${addInk})()` })
  await send("Emulation.setDeviceMetricsOverride", { width: 1366, height: 900, deviceScaleFactor: 1, mobile: false })
  await send("Page.navigate", { url })
  await holdAt(".stage")
  await release()

  await bowUntil("ArrowRight", ".band[data-tone=clean]")
  await changePressure(-9)
  await bowUntil("ArrowLeft", ".band[data-tone=whistle]", ".run-out")
  await changePressure(16)
  await bowUntil("ArrowRight", ".band[data-tone=crunch]")
  await holdAt(".lifted", ".verdict:not([data-tone])")
  await release()
  await click("Twinkle, Twinkle")
  await key("keyDown", "KeyE")
  await holdAt(".key[aria-pressed=true]")
  await expectPlain("the take, the next note, the held note, the headings and the bar are plain to see", [
    ...tones.flatMap(tone => [[`.band[data-tone=${tone}]`, "shape"], [`.swatch[data-tone=${tone}]`, "shape"]]),
    [".run-out", "shape"],
    [".swatch.flag", "shape"],
    [".tune li:first-child", "class", "next"],
    [".sounding b", "text"],
    [".sounding span", "shape"],
    [".pace", "text"],
    [".hair .bar div", "shape"],
  ])
})
