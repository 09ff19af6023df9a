#!/usr/bin/env node
// Plays the built page in browsers that can't make its sound, which a page test can't arrange.
import assert from "node:assert/strict"
import { setTimeout as sleep } from "node:timers/promises"
import { withTab } from "./support/chromium.mjs"

const faults = {
  "no audio thread": "delete window.AudioWorkletNode; delete BaseAudioContext.prototype.audioWorklet",
  "a script that won't load": "AudioWorklet.prototype.addModule = () => Promise.reject(new DOMException('', 'AbortError'))",
  "a refused context": "window.AudioContext = function () { throw new DOMException('', 'NotSupportedError') }",
  "no Web Audio": "delete window.AudioContext",
}

// This runs in the page.
function readPage() {
  const parts = document.querySelectorAll(".masthead :is(button, .badge), .for-mouse, .playback-sign, .headline, [role=alert]")
  return [...parts].map(part => part.textContent).filter(Boolean).join("|")
}

// So does this.
function readFilm() {
  return document.querySelector(".subject").textContent
}

for (const [fault, source] of Object.entries(faults)) {
  await withTab(process.env.SITE, async (url, send) => {
    const arrow = type => send("Input.dispatchKeyEvent", { type, code: "ArrowRight", key: "ArrowRight" })

    async function expect(wanted, read = readPage) {
      let reading
      for (let tries = 0; reading !== wanted && tries < 250; tries++) {
        await sleep(100)
        reading = (await send("Runtime.evaluate", { expression: `(${read})()` })).result.value
      }
      assert.equal(`${fault}: ${reading}`, `${fault}: ${wanted}`)
    }

    await send("Page.enable")
    await send("Page.addScriptToEvaluateOnNewDocument", { source })
    await send("Page.navigate", { url })
    await expect("Help|Mute|← Press on the cello and drag →|Bow lifted")
    await arrow("keyDown")
    await expect("Help|No sound here|Clean")
    await sleep(800)
    await arrow("keyUp")
    await expect("Help|No sound here|Bow lifted")
    await send("Runtime.evaluate", { expression: `document.querySelector(".review header button").click()` })
    await expect("Help|No sound here|Playback of your take|Clean")
    await expect("Help|No sound here|Bow lifted")
    await send("Runtime.evaluate", { expression: `document.querySelector(".strip").focus()` })
    for (let step = 0; step < 5; step++) await arrow("keyDown")
    await expect("Your D3 at 0.5 s, 294 times slower", readFilm)
    console.log(`ok: with ${fault}, the page says so, goes on judging, and plays and films a take silently`)
  })
}
