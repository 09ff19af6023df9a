#!/usr/bin/env node
// Records takes from the real audio thread, and listens to them being played again.
import assert from "node:assert/strict"
import { setTimeout as sleep } from "node:timers/promises"
import { addMicrophone } from "./support/microphone.mjs"
import { expectSoon, withPage } from "./support/page.mjs"

// This runs in the page.
function listenAndLook() {
  return { ...listen(), headline: textOf(".headline"), isPlayback: !!document.querySelector(".playhead") }
}

await withPage({ prepare: addMicrophone }, async ({ run, key, click, focus, textOf, readFilm, bowFullTake }) => {
  const hear = () => run(listenAndLook)
  const inPlayback = holds => heard => heard.isPlayback && holds(heard)
  const sings = ({ headline, peak, hertz, fundamental }) =>
    headline === "Clean" && peak > 0.1 && Math.abs(hertz / 146.8 - 1) < 0.01 && fundamental > 0.3
  const whistles = ({ headline, peak, fundamental }) => headline === "Whistle" && peak > 0.02 && fundamental < 0.1
  const singsSilently = ({ headline, peak }) => headline === "Clean" && peak < 0.001

  // The audio thread takes over from the silent cello partway through this.
  await key("keyDown", "ArrowLeft")
  await expectSoon("the first stroke runs out", hear, ({ headline }) => headline === "Out of bow")
  await sleep(3_200)
  await key("keyUp", "ArrowLeft")
  assert.equal(await textOf(".bowed-note b, .run-out"), "D3|")

  // At 15%, a singing string goes on singing, and a fresh stroke whistles.
  await key("keyDown", "ArrowRight")
  await expectSoon("the open D sings", hear, sings)
  for (let step = 0; step < 9; step++) await key("keyDown", "ArrowDown").then(() => sleep(50))
  await sleep(800)
  await key("keyUp", "ArrowRight")

  // By the luck of its first frames, a whistle may keep so much of its fundamental that `whistles`
  // can't tell it from a clean note. So this bows until there's one that it can listen for again.
  for (let turn = 0, timesHeard = 0; timesHeard < 4; turn++) {
    assert(turn < 8, "a fresh stroke whistles")
    const arrow = turn % 2 ? "ArrowRight" : "ArrowLeft"
    await sleep(2_000)
    await key("keyDown", arrow)
    timesHeard = 0
    for (const start = Date.now(); Date.now() - start < 1_000; await sleep(30)) {
      if (whistles(await hear())) timesHeard++
    }
    await key("keyUp", arrow)
  }

  await click("Hear it again")
  const take = await textOf(".duration, .summary, .bowed-note")
  await expectSoon("the first note sings again", hear, inPlayback(sings))
  await run("audio.suspend()")
  await expectSoon("playback goes on without sound", hear, inPlayback(({ headline }) => headline === "Bow lifted"))
  await run("audio.resume()")
  await expectSoon("the sound catches up, and the second note whistles again", hear, inPlayback(whistles))
  await expectSoon("playback ends, and rings away", hear, ({ isPlayback, peak }) => !isPlayback && peak < 0.001)
  assert.equal(await textOf(".duration, .summary, .bowed-note"), take)

  await focus(".strip")
  for (let step = 0; step < 7; step++) await key("keyDown", "ArrowRight")
  await expectSoon("a pick is filmed", readFilm, ({ label, tone }) => label === "Your D3 at 0.7 s, 294 times slower" && tone === "clean")
  await key("keyDown", "Escape")

  for (let step = 0; step < 9; step++) await key("keyDown", "ArrowUp")
  await bowFullTake()
  await click("Hear it again")
  await expectSoon("the longest take sings again", hear, inPlayback(sings))
  await expectSoon(
    "the slow motion follows it",
    async () => ({ ...await readFilm(), ...await hear() }),
    inPlayback(({ label, tone }) => /^Your D3 at [\d.]+ s, 294 times slower$/.test(label) && tone === "clean"),
  )
  await click("Mute")
  await expectSoon("Mute applies", hear, inPlayback(singsSilently))
  await click("Unmute")
  await expectSoon("so does Unmute", hear, inPlayback(sings))
  await click("Stop")
  const stopped = Date.now()
  await expectSoon("Stop ends the sound", hear, ({ peak }) => peak < 0.001)
  assert(Date.now() - stopped < 10_000, "that's long before the take would have ended")
})
