#!/usr/bin/env node
// Records takes from the real audio thread, and listens to them being played again.
import assert from "node:assert/strict"
import { setTimeout as sleep } from "node:timers/promises"
import { withTab } from "./support/chromium.mjs"
import { addMicrophone } from "./support/microphone.mjs"

// This runs in the page.
function readFilm() {
  return `${document.querySelector(".subject")?.textContent}|${document.querySelector(".slow-motion")?.dataset.tone}`
}

await withTab(process.env.SITE, async (url, send) => {
  const key = (type, code) => send("Input.dispatchKeyEvent", { type, code, key: code })
  const run = async expression =>
    (await send("Runtime.evaluate", { expression, returnByValue: true, userGesture: true })).result.value
  const click = name => run(`[...document.querySelectorAll("button")].find(it => it.textContent === "${name}").click()`)
  const texts = selector => run(`[...document.querySelectorAll("${selector}")].map(it => it.textContent).join("|")`)

  async function expect(what, holds) {
    let heard
    for (const start = Date.now(); Date.now() - start < 25_000; await sleep(30)) {
      heard = await run(`window.listen && { ...listen(), isPlayback: !!document.querySelector(".playhead"), film: (${readFilm})() }`)
      if (heard && holds(heard)) return console.log(`ok: ${what}`, heard)
    }
    throw Error(`expected that ${what}, but heard ${JSON.stringify(heard)}`)
  }

  const inPlayback = holds => heard => heard.isPlayback && holds(heard)
  const sings = ({ headline, peak, hertz, fundamental }) =>
    headline === "Clean" && peak > 0.1 && Math.abs(hertz / 146.8 - 1) < 0.01 && fundamental > 0.3
  const whistles = ({ headline, peak, fundamental }) => headline === "Whistle" && peak > 0.02 && fundamental < 0.1
  const singsSilently = ({ headline, peak }) => headline === "Clean" && peak < 0.001

  await send("Page.enable")
  await send("Page.addScriptToEvaluateOnNewDocument", { source: `(${addMicrophone})()` })
  await send("Page.navigate", { url })
  await expect("the page opens", ({ headline }) => headline === "Bow lifted")

  // The audio thread takes over from the silent cello partway through this.
  await key("keyDown", "ArrowLeft")
  await expect("the first stroke runs out", ({ headline }) => headline === "Out of bow")
  await sleep(3_200)
  await key("keyUp", "ArrowLeft")
  assert.equal(await texts(".bowed-note b, .run-out"), "D3|")

  // At 15%, a singing string goes on singing, and a fresh stroke whistles.
  await key("keyDown", "ArrowRight")
  await expect("the open D sings", sings)
  for (let step = 0; step < 9; step++) await key("keyDown", "ArrowDown").then(() => sleep(50))
  await sleep(800)
  await key("keyUp", "ArrowRight")

  // By the luck of its first frames, a whistle may keep so much of its fundamental that `whistles`
  // can't tell it from a clean note. So this bows until there's one that it can listen for again.
  for (let turn = 0, timesHeard = 0; timesHeard < 4; turn++) {
    assert(turn < 8, "a fresh stroke whistles")
    const arrow = turn % 2 ? "ArrowRight" : "ArrowLeft"
    await sleep(2_000)
    await key("keyDown", arrow)
    timesHeard = 0
    for (const start = Date.now(); Date.now() - start < 1_000; await sleep(30)) {
      if (whistles(await run("listen()"))) timesHeard++
    }
    await key("keyUp", arrow)
  }

  await click("Hear it again")
  const take = await texts(".duration, .summary, .bowed-note")
  await expect("the first note sings again", inPlayback(sings))
  await run("audio.suspend()")
  await expect("playback goes on without sound", inPlayback(({ headline }) => headline === "Bow lifted"))
  await run("audio.resume()")
  await expect("the sound catches up, and the second note whistles again", inPlayback(whistles))
  await expect("playback ends, and rings away", ({ isPlayback, peak }) => !isPlayback && peak < 0.001)
  assert.equal(await texts(".duration, .summary, .bowed-note"), take)

  await run(`document.querySelector(".strip").focus()`)
  for (let step = 0; step < 7; step++) await key("keyDown", "ArrowRight")
  await expect("a pick is filmed", ({ film }) => film === "Your D3 at 0.7 s, 294 times slower|clean")
  await key("keyDown", "Escape")

  for (let step = 0; step < 9; step++) await key("keyDown", "ArrowUp")
  for (let turn = 0; turn < 16 || await texts(".duration") !== "30.0 s"; turn++) {
    assert(turn < 30, "the take reaches 30 seconds")
    await key("keyDown", turn % 2 ? "ArrowLeft" : "ArrowRight")
    await sleep(2_000)
  }

  await click("Hear it again")
  await expect("the longest take sings again", inPlayback(sings))
  await expect("the slow motion follows it", inPlayback(({ film }) => /^Your D3 at [\d.]+ s, 294 times slower\|clean$/.test(film)))
  await click("Mute")
  await expect("Mute applies", inPlayback(singsSilently))
  await click("Unmute")
  await expect("so does Unmute", inPlayback(sings))
  await click("Stop")
  const stopped = Date.now()
  await expect("Stop ends the sound", ({ peak }) => peak < 0.001)
  assert(Date.now() - stopped < 10_000, "that's long before the take would have ended")
})
