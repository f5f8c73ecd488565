#!/usr/bin/env node
// Page tests have no audio thread. So this plays the built page in real time, and listens to what
// reaches the browser's output.
import assert from "node:assert"
import { writeFileSync } from "node:fs"
import { setTimeout as sleep } from "node:timers/promises"
import { findChromium, withPage } from "./support/chromium.mjs"

const chromium = findChromium()
if (!chromium) {
  writeFileSync(process.env.SKIP_FILE, "Chromium wasn't found.")
  process.exit(0)
}

function tapTheOutput() {
  const connect = AudioNode.prototype.connect
  AudioNode.prototype.connect = function (target) {
    if (target instanceof AudioDestinationNode) {
      window.ear ??= new AnalyserNode(this.context, { fftSize: 16384 })
      connect.call(this, window.ear)
    }
    return connect.call(this, target)
  }
}

function listen() {
  const samples = new Float32Array(16384)
  window.ear?.getFloatTimeDomainData(samples)
  const cycles = samples.filter((sample, at) => samples[at - 1] < 0 && sample >= 0).length
  return { peak: Math.max(...samples.map(Math.abs)), frequency: cycles * 48000 / samples.length }
}

await withPage(chromium, process.env.SITE, tapTheOutput, async ({ run, send }) => {
  async function eventually(what, question, isRight) {
    let answer
    for (let tries = 0; tries < 300; tries++) {
      if (isRight(answer = await run(question))) return answer
      await sleep(100)
    }
    assert.fail(`Expected ${what}, but got ${JSON.stringify(answer)}`)
  }

  const hear = (what, isRight) => eventually(what, listen, isRight)
  const isTone = pitch => ({ peak, frequency }) => Math.abs(frequency - pitch) < 4 && Math.abs(peak - 0.2) < 0.01
  const key = (type, letter) => send("Input.dispatchKeyEvent", { type, key: letter, code: `Key${letter.toUpperCase()}` })
  async function click(...labels) {
    for (const label of labels) await run(name => document.querySelector(`[aria-label="${name}"]`).click(), label)
  }

  await eventually("the page", () => document.querySelectorAll(".module").length, count => count === 3)
  await key("keyDown", "h")
  await hear("the A that the first key plays", isTone(440))
  await key("keyDown", "a")
  await hear("middle C", isTone(261.6))
  await key("keyDown", "m")
  await hear("nothing while muted", ({ peak }) => peak < 1e-5)
  await key("keyDown", "m")
  await hear("the tone again", isTone(261.6))

  await click("Add Mixer", "Mixer out", "Speaker in")
  await hear("nothing from an empty mixer", ({ peak }) => peak < 1e-5)
  await click("Oscillator out", "Mixer A in", "Mixer out", "Mixer B in")
  await run(() => {
    for (const name of ["Speaker Volume", "Mixer Level B"]) {
      const knob = document.querySelector(`[aria-label="${name}"]`)
      knob.value = knob.max
      knob.dispatchEvent(new Event("input", { bubbles: true }))
    }
  })
  const { peak } = await hear("a runaway loop", ({ peak }) => peak > 0.49)
  assert(peak <= 0.5, `${peak} is over the volume limit`)

  // The screen's limit lines are 24 from its middle.
  const drawnPeak = () => Math.max(...[...document.querySelector(".screen polyline").points].map(it => it.y))
  await eventually("the screen to show what's heard", drawnPeak, height => height > 23.5 && height <= 24)
})
