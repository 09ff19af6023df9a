#!/usr/bin/env node
// A page test can't hold the right button, or Ctrl with the wheel, so this does on the built page.
import { setTimeout as sleep } from "node:timers/promises"
import { expect, withPage } from "./support/page.mjs"

const ctrl = 2

// This runs in the page. It finds the point that's so many centimeters from the bridge.
function pointOnCello(x, centimeters) {
  const point = new DOMPoint(x, 325 - 24 * centimeters).matrixTransform(document.querySelector(".stage").getScreenCTM())
  return { x: point.x, y: point.y }
}

await withPage({ size: { width: 1280, height: 800 } }, async ({ send, run, key, textOf }) => {
  const mouse = (type, point, more) => send("Input.dispatchMouseEvent", { type, ...point, ...more })
  const bow = () => run("waitForFrames(2)").then(() => textOf(".pressure b, .distance b, .headline"))
  const [farLeft, nearBridge] = [await run(pointOnCello, 20, 6), await run(pointOnCello, 300, 4)]

  await mouse("mouseMoved", farLeft)
  await key("keyDown", "ArrowRight")
  await sleep(1_000)
  await key("keyUp", "ArrowRight")
  await mouse("mouseMoved", nearBridge)
  await mouse("mousePressed", nearBridge, { button: "right", buttons: 2 })
  await sleep(500)
  await expect("the right button doesn't set the bow down", bow, "60%|6.0 cm|Bow lifted")
  await mouse("mouseReleased", nearBridge, { button: "right" })
  await mouse("mousePressed", nearBridge, { button: "left", buttons: 1 })
  await sleep(500)
  await expect("the left one does", bow, "60%|4.0 cm|Bow at rest")
  await mouse("mouseReleased", nearBridge, { button: "left" })

  await mouse("mouseWheel", nearBridge, { deltaX: 0, deltaY: 200 })
  await expect("the wheel sets the pressure", bow, "50%|4.0 cm|Bow lifted")
  await mouse("mouseWheel", nearBridge, { deltaX: 0, deltaY: -200, modifiers: ctrl })
  await expect("with Ctrl held it doesn't", bow, "50%|4.0 cm|Bow lifted")
})
