#!/usr/bin/env node
// A page test's audio thread makes no samples, so this listens to the built page in a real browser.
import { setTimeout as sleep } from "node:timers/promises"
import { addMicrophone } from "./support/microphone.mjs"
import { expectSoon, withPage } from "./support/page.mjs"

// This runs in the page. It stops the sound and then the teacher, during the scale's first
// note, so that the teacher's last report is still standing once the player has the bow.
function interruptTeacher() {
  buttonNamed("Climb a scale").click()
  const timer = setInterval(async () => {
    if (buttonNamed("Show me")) return buttonNamed("Show me").click()
    if (!textOf(".note").startsWith("D3")) return buttonNamed("Stop").click()
    if (textOf(".headline") !== "Clean") return
    clearInterval(timer)
    await audio.suspend()
    // It takes the page a frame or two to collect that last report.
    await waitForFrames(2)
    buttonNamed("Stop").click()
    setTimeout(() => window.notesEarned = document.querySelectorAll(".played").length, 500)
  }, 10)
}

// This one stops the sound during a clean note, and looks at the first frame that isn't clean. If
// the figure is still showing then, it wasn't a new count that ended the verdict and the progress.
async function interruptPlayer() {
  const isClean = () => textOf(".headline") === "Clean"
  buttonNamed("Save your bow").click()
  while (!window.hasDroppedReport) {
    while (!isClean()) await waitForFrames(1)
    audio.resume = async () => {}
    await audio.suspend()
    while (isClean()) await waitForFrames(1)
    window.hasDroppedReport = textOf(".rate strong") === "1.0" && document.querySelector("progress").value === 0
    delete audio.resume
    await audio.resume()
  }
}

await withPage({ prepare: addMicrophone }, async ({ run, key, click }) => {
  const hear = () => run(() => ({ ...listen(), headline: textOf(".headline") }))

  // Bows to and fro, starting with a down-bow, for as long as the readings go on.
  function whileBowing(read) {
    const start = Date.now()
    return async () => {
      await key("keyDown", (Date.now() - start) % 4000 < 2000 ? "ArrowRight" : "ArrowLeft")
      await sleep(100)
      return read()
    }
  }

  const singsAt = expected => ({ headline, peak, hertz }) =>
    headline === "Clean" && peak > 0.1 && peak < 1 && Math.abs(hertz / expected - 1) < 0.01

  await expectSoon("the open D sings", whileBowing(hear), singsAt(146.8))
  await key("keyDown", "Digit4")
  await key("keyDown", "Digit2")
  await expectSoon("the higher of two fingers sings middle C", whileBowing(hear), singsAt(261.6))

  // The system can take the sound away in the middle of a note, as it does for a phone call.
  await run("audio.resume = async () => {}; audio.suspend()")
  await expectSoon("the verdict doesn't freeze with the sound", hear, ({ headline }) => headline === "Out of bow")
  await expectSoon("the judging goes on in silence", whileBowing(hear), ({ headline }) => headline === "Clean")
  await run("delete audio.resume")
  await key("keyUp", "Digit4")
  await expectSoon("a key brings the sound back, on B flat", whileBowing(hear), singsAt(233.1))

  await expectSoon("the sound ends with the bow", hear, ({ headline, peak }) => headline === "Out of bow" && peak < 0.001)

  await run(interruptTeacher)
  await expectSoon("a late report of the teacher's note earns nothing", () => run("window.notesEarned"), 0)
  await Promise.all([
    run(interruptPlayer),
    expectSoon("a stalled report gets no verdict or credit", whileBowing(() => run("window.hasDroppedReport")), true),
  ])
  await expectSoon("the sound comes back on the open D", whileBowing(hear), singsAt(146.8))

  await click("Mute")
  await expectSoon("Mute leaves the judging on", whileBowing(hear), ({ headline, peak }) => headline === "Clean" && peak < 0.001)
})
