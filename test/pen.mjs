#!/usr/bin/env node
// A page test has no pen, so this uses one on the built page in a real browser.
import { expect, withPage } from "./support/page.mjs"

// These two run in the page.
function middleOfStage() {
  const box = document.querySelector(".stage").getBoundingClientRect()
  return { x: box.x + box.width / 2, y: box.y + box.height / 2 }
}

async function readBow() {
  await waitForFrames(2)
  return `${document.querySelector(".contact.lifted") ? "lifted" : "down"} at ${textOf(".pressure b")}`
}

await withPage({ size: { width: 1280, height: 800 } }, async ({ send, run, key }) => {
  const point = await run(middleOfStage)
  const pointer = pointerType => (type, force) => {
    point.x += 3
    const button = type === "mouseMoved" && force === 0 ? "none" : "left"
    return send("Input.dispatchMouseEvent", { ...point, type, pointerType, force, button, buttons: force > 0 ? 1 : 0 })
  }
  const [pen, mouse] = [pointer("pen"), pointer("mouse")]
  const bow = () => run(readBow)

  await pen("mouseMoved", 0)
  await expect("a hovering pen leaves the pressure alone", bow, "lifted at 60%")
  await pen("mousePressed", 0.3)
  await expect("a pen sets the pressure as it lands", bow, "down at 30%")
  await pen("mouseMoved", 0.01)
  await expect("the lightest touch is the lightest bow", bow, "down at 5%")
  await pen("mouseMoved", 1)
  await expect("the full force is the heaviest bow", bow, "down at 100%")
  await pen("mouseMoved", 0.7)
  await pen("mouseReleased", 0)
  await pen("mouseMoved", 0)
  await expect("the last pressure stays when the pen lifts", bow, "lifted at 70%")

  await mouse("mousePressed", 0.5)
  await mouse("mouseMoved", 0.5)
  await expect("a mouse's button is no pressure", bow, "down at 70%")
  await mouse("mouseReleased", 0)

  await key("keyDown", "ArrowRight")
  await pen("mousePressed", 0.2)
  await pen("mouseMoved", 0.2)
  await expect("a pen can't lean on a bow that a key has", bow, "down at 70%")
})
