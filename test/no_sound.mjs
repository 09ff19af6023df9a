#!/usr/bin/env node
// Plays the built page in browsers that can't make its sound, which a page test can't arrange.
import { setTimeout as sleep } from "node:timers/promises"
import { expectSoon, withPage } from "./support/page.mjs"

const faults = {
  "no audio thread": "delete window.AudioWorkletNode; delete BaseAudioContext.prototype.audioWorklet",
  "a script that won't load": "AudioWorklet.prototype.addModule = () => Promise.reject(new DOMException('', 'AbortError'))",
  "a refused context": "window.AudioContext = function () { throw new DOMException('', 'NotSupportedError') }",
  "no Web Audio": "delete window.AudioContext",
}

for (const [fault, prepare] of Object.entries(faults)) {
  await withPage({ prepare }, async ({ key, click, focus, textOf, readFilm }) => {
    const readPage = () => textOf(".masthead :is(button, .badge), .for-mouse, .playback-sign, .headline, [role=alert]:not(:empty)")

    console.log(`with ${fault}:`)
    await expectSoon("it invites a stroke", readPage, "Help|Mute|← Press on the cello and drag →|Bow lifted")
    await key("keyDown", "ArrowRight")
    await expectSoon("it says that there's no sound, and goes on judging", readPage, "Help|No sound here|Clean")
    await sleep(800)
    await key("keyUp", "ArrowRight")
    await expectSoon("the stroke ends", readPage, "Help|No sound here|Bow lifted")
    await click("Hear it again")
    await expectSoon("the take plays silently", readPage, "Help|No sound here|Playback of your take|Clean")
    await expectSoon("playback ends", readPage, "Help|No sound here|Bow lifted")
    await focus(".strip")
    for (let step = 0; step < 5; step++) await key("keyDown", "ArrowRight")
    await expectSoon("a pick is filmed", readFilm, ({ label }) => label === "Your D3 at 0.5 s, 294 times slower")
  })
}
