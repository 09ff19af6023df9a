#!/usr/bin/env node
// Looks at the built page in high-contrast themes, which a page test can't turn on.
// With EVERY_PART set, as slow/every_part.sh does, it also looks at all the parts that it doesn't name.
import assert from "node:assert/strict"
import { addInk, callInk, contrastOf } from "./support/ink.mjs"
import { withPage } from "./support/page.mjs"

const plain = 3
const tones = ["clean", "whistle", "crunch", "none"]

await withPage({ prepare: addInk, size: { width: 1366, height: 900 }, timeout: 600_000 }, async page => {
  const { send, key, click, focus } = page
  const holdAt = (...selectors) => callInk(page, "holdAt", selectors)
  const release = () => callInk(page, "release")
  const setTheme = theme => send("Emulation.setEmulatedMedia", {
    features: theme ? [{ name: "forced-colors", value: "active" }, { name: "prefers-color-scheme", value: theme }] : [],
  })

  // Draws whole bows to and fro, and holds the page as soon as it shows all of these.
  let turn = 0
  async function bowUntil(...selectors) {
    const turnBow = () => key("keyDown", turn++ % 2 ? "ArrowLeft" : "ArrowRight")
    await turnBow()
    const timer = setInterval(turnBow, 3_000)
    await holdAt(...selectors).finally(() => clearInterval(timer))
  }

  async function liftBow() {
    for (const arrow of ["ArrowLeft", "ArrowRight"]) await key("keyUp", arrow)
    await holdAt(".lifted", ".verdict:not([data-tone])")
    await release()
  }

  async function changePressure(steps) {
    for (let step = 0; step < Math.abs(steps); step++) await key("keyDown", steps > 0 ? "ArrowUp" : "ArrowDown")
  }

  // Whatever is plain to see in the ordinary look has to be so in both themes.
  async function otherPlainParts() {
    await setTheme(undefined)
    const parts = []
    for (const part of await callInk(page, "newParts")) {
      if (await contrastOf(page, part) >= plain) parts.push(part)
    }
    return parts
  }

  const faint = []
  async function look(when, named) {
    const parts = process.env.EVERY_PART ? [...named, ...await otherPlainParts()] : named
    for (const theme of ["dark", "light"]) {
      await setTheme(theme)
      for (const part of parts) {
        const contrast = await contrastOf(page, part)
        if (contrast < plain) faint.push(`${when}, ${theme}: ${part.join(" ")} has a contrast of ${contrast.toFixed(1)}`)
      }
    }
    console.log(`looked at ${parts.length} parts ${when}`)
    await release()
  }

  for (const [steps, tone] of [[0, "clean"], [-9, "whistle"], [16, "crunch"]]) {
    await changePressure(steps)
    await bowUntil(`.band[data-tone=${tone}]`, ".run-out", ".hair.low")
    await release()
    await liftBow()
  }

  await click("Twinkle, Twinkle")
  await key("keyDown", "KeyE")
  await holdAt(".key[aria-pressed=true]")
  await look("with a take", [
    ...tones.flatMap(tone => [[`.band[data-tone=${tone}]`, "shape"], [`.swatch[data-tone=${tone}]`, "shape"]]),
    [".run-out", "shape"],
    [".swatch.flag", "shape"],
    [".tune li:first-child", "class", "next"],
    [".sounding b", "text"],
    [".sounding span", "shape"],
    [".pace", "text"],
    [".hair .bar div", "shape"],
  ])

  await key("keyUp", "KeyE")
  await changePressure(-7)
  await bowUntil(".played", ".verdict[data-tone=clean]")
  await look("in a tune", [[".tune li:first-child", "class", "played"], [".speed .bar div", "shape"], [".slip", "shape"]])

  await click("Make it sing")
  await bowUntil("progress:not([value='0'], [value^='1'], [value^='2'])")
  await look("in a lesson", [["progress", "shape"], [".step[aria-pressed=true]", "text"]])
  await bowUntil(".lesson.done", ".hair.low")
  await look("once it's passed", [[".step.passed", "text"], [".task .primary", "text"]])

  await liftBow()
  await click("Hear it again")
  await focus(".strip")
  await key("keyDown", "ArrowUp")
  await holdAt(".playhead", ".sight", ".verdict[data-tone]")
  await look("in playback", [[".playhead", "shape"], [".picker", "shape"], [".sight circle", "shape"]])

  await click("Help")
  await holdAt("dialog[open]")
  await look("in Help", [["dialog dt[data-tone]", "text"]])
  assert(faint.length === 0, `these are too faint:\n${faint.join("\n")}`)
})
