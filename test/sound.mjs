#!/usr/bin/env node
// A page test's audio thread makes no samples, so this listens to the built page in a real browser.
import { setTimeout as sleep } from "node:timers/promises"
import { withTab } from "./support/chromium.mjs"
import { addMicrophone } from "./support/microphone.mjs"

// This runs in the page. It stops the sound and then the teacher, during the scale's first
// note, so that the teacher's last report is still standing once the player has the bow.
function interruptTeacher() {
  const button = name => [...document.querySelectorAll("button")].find(it => (it.title || it.textContent) === name)
  const text = selector => document.querySelector(selector).textContent
  button("Climb a scale").click()
  const timer = setInterval(async () => {
    if (button("Show me")) return button("Show me").click()
    if (!text(".note").startsWith("D3")) return button("Stop").click()
    if (text(".headline") !== "Clean") return
    clearInterval(timer)
    await audio.suspend()
    // It takes the page a frame or two to collect that last report.
    for (let frame = 0; frame < 2; frame++) await new Promise(requestAnimationFrame)
    button("Stop").click()
    setTimeout(() => window.notesEarned = document.querySelectorAll(".played").length, 500)
  }, 10)
}

// This one stops the sound during a clean note, and looks at the first frame that isn't clean. If
// the figure is still showing then, it wasn't a new count that ended the verdict and the progress.
async function interruptPlayer() {
  const find = selector => document.querySelector(selector)
  const isClean = () => find(".headline").textContent === "Clean"
  find("[title='Save your bow']").click()
  while (!window.hasDroppedReport) {
    while (!isClean()) await new Promise(requestAnimationFrame)
    audio.resume = async () => {}
    await audio.suspend()
    while (isClean()) await new Promise(requestAnimationFrame)
    window.hasDroppedReport = find(".rate strong").textContent === "1.0" && find("progress").value === 0
    delete audio.resume
    await audio.resume()
  }
}

await withTab(process.env.SITE, async (url, send) => {
  const key = (type, code) => send("Input.dispatchKeyEvent", { type, code, key: code })
  const run = async expression =>
    (await send("Runtime.evaluate", { expression, returnByValue: true, userGesture: true })).result.value

  async function expect(what, holds, { isBowing = false } = {}) {
    const start = Date.now()
    let heard
    while (Date.now() - start < 25_000) {
      if (isBowing) await key("keyDown", (Date.now() - start) % 4000 < 2000 ? "ArrowRight" : "ArrowLeft")
      await sleep(100)
      heard = await run("window.listen?.()")
      if (heard && holds(heard)) return console.log(`ok: ${what}`, heard)
    }
    throw Error(`expected that ${what}, but heard ${JSON.stringify(heard)}`)
  }

  const singsAt = expected => ({ headline, peak, hertz }) =>
    headline === "Clean" && peak > 0.1 && peak < 1 && Math.abs(hertz / expected - 1) < 0.01

  await send("Page.enable")
  await send("Page.addScriptToEvaluateOnNewDocument", { source: `(${addMicrophone})()` })
  await send("Page.navigate", { url })
  await expect("the page opens", ({ headline }) => headline === "Bow lifted")
  await expect("the open D sings", singsAt(146.8), { isBowing: true })
  await key("keyDown", "Digit4")
  await key("keyDown", "Digit2")
  await expect("the higher of two fingers sings middle C", singsAt(261.6), { isBowing: true })

  // The system can take the sound away in the middle of a note, as it does for a phone call.
  await run("audio.resume = async () => {}; audio.suspend()")
  await expect("the verdict doesn't freeze with the sound", ({ headline }) => headline === "Out of bow")
  await expect("the judging goes on in silence", ({ headline }) => headline === "Clean", { isBowing: true })
  await run("delete audio.resume")
  await key("keyUp", "Digit4")
  await expect("a key brings the sound back, on B flat", singsAt(233.1), { isBowing: true })

  await expect("the sound ends with the bow", ({ headline, peak }) => headline === "Out of bow" && peak < 0.001)

  await run(`(${interruptTeacher})()`)
  await expect("a late report of the teacher's note earns nothing", ({ notesEarned }) => notesEarned === 0)
  await run(`(${interruptPlayer})()`)
  await expect("a stalled report gets no verdict or credit", heard => heard.hasDroppedReport, { isBowing: true })
  await expect("the sound comes back on the open D", singsAt(146.8), { isBowing: true })

  await run(`[...document.querySelectorAll("button")].find(it => it.textContent === "Mute").click()`)
  await expect("Mute leaves the judging on", ({ headline, peak }) => headline === "Clean" && peak < 0.001, { isBowing: true })
})
