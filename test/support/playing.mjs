// Plays the built page in real time, and listens to what reaches the browser's output.
import assert from "node:assert"
import { writeFileSync } from "node:fs"
import { setTimeout as sleep } from "node:timers/promises"
import { findChromium, withPage } from "./chromium.mjs"

const chromium = findChromium()
if (!chromium) {
  writeFileSync(process.env.SKIP_FILE, "Chromium wasn't found.")
  process.exit(0)
}

function tapTheOutput() {
  const connect = AudioNode.prototype.connect
  AudioNode.prototype.connect = function (target) {
    if (target instanceof AudioDestinationNode) {
      window.ear ??= new AnalyserNode(this.context, { fftSize: 16384 })
      connect.call(this, window.ear)
      this.context.addEventListener("statechange", () => {
        if (this.context.state !== "running") window.pausedAt = this.context.currentTime
      })
    }
    return connect.call(this, target)
  }
}

function listen() {
  const samples = new Float32Array(16384)

  // The ear keeps what it heard before a pause, until new samples have pushed that out.
  if (window.ear?.context.currentTime < window.pausedAt + samples.length / 48000) return { isStale: true }
  window.ear?.getFloatTimeDomainData(samples)
  const cycles = samples.filter((sample, at) => samples[at - 1] < 0 && sample >= 0).length
  return { peak: Math.max(...samples.map(Math.abs)), frequency: cycles * 48000 / samples.length }
}

function slide(name, notch) {
  const slider = document.querySelector(`[aria-label="${name}"]`)
  slider.value = notch
  slider.dispatchEvent(new Event("input", { bubbles: true }))
}

export const isSilent = ({ peak }) => peak < 1e-5
export const isTone = pitch => ({ peak, frequency }) => Math.abs(frequency - pitch) < 4 && Math.abs(peak - 0.2) < 0.01

export const play = steps => withPage(chromium, process.env.SITE, tapTheOutput, async ({ run, send }) => {
  async function eventually(what, question, isRight) {
    let answer
    for (let tries = 0; tries < 300; tries++) {
      if (isRight(answer = await run(question))) return answer
      await sleep(100)
    }
    assert.fail(`Expected ${what}, but got ${JSON.stringify(answer)}`)
  }

  const hear = (what, isRight) => eventually(what, listen, isRight)
  const key = (type, letter) => send("Input.dispatchKeyEvent", { type, key: letter, code: `Key${letter.toUpperCase()}` })
  const turn = (knob, notch) => run(slide, knob, notch)
  async function click(...labels) {
    for (const label of labels) await run(name => document.querySelector(`[aria-label="${name}"]`).click(), label)
  }

  await eventually("the page", () => document.querySelectorAll(".module").length, count => count === 3)
  await steps({ run, send, eventually, hear, key, turn, click })
})
