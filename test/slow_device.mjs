#!/usr/bin/env node
// Plays the longest take again on a page that draws slowly, and counts the starts of its sound.
import assert from "node:assert/strict"
import { setTimeout as sleep } from "node:timers/promises"
import { withPage } from "./support/page.mjs"

// This runs in the page. It notes each start of a take's sound, and defines `look`.
function watchTape() {
  const { start, stop } = AudioBufferSourceNode.prototype
  const starts = []
  let sounding
  AudioBufferSourceNode.prototype.start = function (when, offset) {
    window.audio = this.context
    starts.push(offset)
    sounding = { source: this, origin: when - offset }
    start.call(this, when, offset)
  }
  AudioBufferSourceNode.prototype.stop = function (when) {
    if (sounding?.source === this) sounding = undefined
    stop.call(this, when)
  }

  // The times are seconds into the take, and the strip spans 30.
  window.look = () => {
    const left = document.querySelector(".playhead")?.style.left
    return { starts, shown: left && 0.3 * parseFloat(left), heard: sounding && audio.currentTime - sounding.origin }
  }
}

// So does this. It holds up frames for each of these times, both before they're drawn and after.
async function holdUpFrames(times) {
  const spin = time => { for (const end = performance.now() + time; performance.now() < end;); }
  for (const time of times) {
    await new Promise(done => requestAnimationFrame(() => setTimeout(() => done(spin(time)))))
    await new Promise(done => requestAnimationFrame(() => done(spin(time))))
  }
}

await withPage({ prepare: watchTape }, async ({ send, run, click, bowFullTake }) => {
  // The picture is only ever as new as its last frame, so it's held to what was heard before that.
  async function expectInStep(what, starts) {
    const before = await run("look()")
    await run("waitForFrames(2)")
    const after = await run("look()")
    const seen = `${what}: ${JSON.stringify({ before, after })}`
    assert.equal(after.starts.length, starts, seen)
    assert(before.heard - 0.05 <= after.shown && after.shown <= after.heard + 0.3, seen)
    console.log(`ok: ${what}`, after)
    return after
  }

  await bowFullTake()
  await send("Emulation.setCPUThrottlingRate", { rate: 12 })
  await click("Hear it again")
  await sleep(5_000)
  const slow = await expectInStep("twelve times slower, the take sounds in one piece", 1)
  assert(slow.starts[0] < 2 && slow.shown > slow.starts[0] + 1, "it began with the first note, and has moved on")

  await click("Stop")
  const stopped = await run("look()")
  assert.deepEqual([stopped.shown, stopped.heard, stopped.starts.length], [undefined, undefined, 1])
  console.log("ok: Stop ends it")

  await send("Emulation.setCPUThrottlingRate", { rate: 1 })
  await click("Hear it again")
  await run(holdUpFrames, [400, 0, 30, 1100, 260, 0, 120, 600])
  await expectInStep("frames of any length leave it in one piece", 2)

  // A device can also stop taking sound with no word of it, and then only the audio clock stops.
  let starts = 2
  for (const [loss, state] of [["is taken away", "suspended"], ["stalls", "running"]]) {
    await run(`Object.defineProperty(audio, "state", { value: "${state}", configurable: true }); audio.suspend()`)
    // The picture waits for a stalled sound until that's taken to have stopped.
    if (state === "running") await run(holdUpFrames, [100, 100, 100])
    const left = await run("look()")
    await run(holdUpFrames, [300, 0, 400, 0, 0])
    const silent = await run("look()")
    assert(silent.shown > left.shown + 1, `the picture goes on while the sound ${loss}`)
    await run("delete audio.state; audio.resume()")
    await run(holdUpFrames, [300, 0, 0])
    const back = await expectInStep(`sound that ${loss} rejoins just once`, ++starts)
    assert(silent.shown - 0.01 <= back.starts.at(-1) && back.starts.at(-1) <= back.shown + 0.01, "it rejoins the picture")
  }
})
