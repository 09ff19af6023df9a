#!/usr/bin/env node
// A page test has no pen, so this uses one on the built page in a real browser.
import assert from "node:assert/strict"
import { setTimeout as sleep } from "node:timers/promises"
import { withTab } from "./support/chromium.mjs"

// These two run in the page.
function middleOfStage() {
  const box = document.querySelector(".stage")?.getBoundingClientRect()
  return box && { x: box.x + box.width / 2, y: box.y + box.height / 2 }
}

async function readBow() {
  for (let frame = 0; frame < 2; frame++) await new Promise(requestAnimationFrame)
  const pressure = document.querySelector(".pressure b").textContent
  return `${document.querySelector(".contact.lifted") ? "lifted" : "down"} at ${pressure}`
}

await withTab(process.env.SITE, async (url, send) => {
  const run = async code =>
    (await send("Runtime.evaluate", { expression: `(${code})()`, returnByValue: true, awaitPromise: true })).result.value

  await send("Emulation.setDeviceMetricsOverride", { width: 1280, height: 800, deviceScaleFactor: 1, mobile: false })
  await send("Page.navigate", { url })
  let point
  for (let tries = 0; !point && tries < 250; tries++) {
    await sleep(100)
    point = await run(middleOfStage)
  }
  assert(point, "the page opens")

  const pointer = pointerType => (type, force) => {
    point.x += 3
    const button = type === "mouseMoved" && force === 0 ? "none" : "left"
    return send("Input.dispatchMouseEvent", { ...point, type, pointerType, force, button, buttons: force > 0 ? 1 : 0 })
  }
  const [pen, mouse] = [pointer("pen"), pointer("mouse")]

  async function expect(what, reading) {
    assert.equal(`${what}: ${await run(readBow)}`, `${what}: ${reading}`)
    console.log(`ok: ${what}`)
  }

  await pen("mouseMoved", 0)
  await expect("a hovering pen leaves the pressure alone", "lifted at 60%")
  await pen("mousePressed", 0.3)
  await expect("a pen sets the pressure as it lands", "down at 30%")
  await pen("mouseMoved", 0.01)
  await expect("the lightest touch is the lightest bow", "down at 5%")
  await pen("mouseMoved", 1)
  await expect("the full force is the heaviest bow", "down at 100%")
  await pen("mouseMoved", 0.7)
  await pen("mouseReleased", 0)
  await pen("mouseMoved", 0)
  await expect("the last pressure stays when the pen lifts", "lifted at 70%")

  await mouse("mousePressed", 0.5)
  await mouse("mouseMoved", 0.5)
  await expect("a mouse's button is no pressure", "down at 70%")
  await mouse("mouseReleased", 0)

  await send("Input.dispatchKeyEvent", { type: "keyDown", code: "ArrowRight", key: "ArrowRight" })
  await pen("mousePressed", 0.2)
  await pen("mouseMoved", 0.2)
  await expect("a pen can't lean on a bow that a key has", "down at 70%")
})
