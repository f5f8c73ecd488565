#!/usr/bin/env node
// Has the browser pause the sound, as a phone call would, and reads what the page then says.
import assert from "node:assert"
import { setTimeout as sleep } from "node:timers/promises"
import { isSilent, isTone, play } from "./support/playing.mjs"

const paused = { status: "The browser has paused the sound.", button: "Turn sound on" }
const playing = { status: "Your patch is playing.", button: "Mute" }
const muted = { status: "The sound is muted.", button: "Turn sound on" }

const shown = () => ({
  status: document.querySelector(".problem")?.textContent,
  button: document.querySelector(".sound").textContent.trim(),
})

const suspend = () => window.ear.context.suspend()
const resume = () => window.ear.context.resume()
const pressButton = () => document.querySelector(".sound").click()

// A browser that won't play either leaves each request waiting, or refuses it.
function holdBack(how) {
  const Context = window.AudioContext, { resume } = Context.prototype
  window.AudioContext = class extends Context {
    constructor(...options) { super(...options); this.suspend() }
  }
  Context.prototype.resume = async function () {
    if (how === "refuses") throw new DOMException("In a call", "InvalidStateError")
    await new Promise(done => this.addEventListener("statechange", () => this.state === "running" && done()))
  }
  window.relent = () => { Context.prototype.resume = resume }
}

// A rewiring during a pause is explained once the sound is back.
await play(async ({ run, hear, click }) => {
  await run(pressButton)
  await hear("the first tone", isTone(261.6))
  await run(suspend)
  await sleep(1000)
  assert.deepEqual(await run(shown), paused)
  await click("Add Filter", "Filter out", "Speaker in")
  await sleep(1000)
  assert.deepEqual(await run(shown), paused)
  await run(pressButton)
  await sleep(2000)
  assert.deepEqual(await run(shown), { status: "Filter has nothing in its “in”.", button: "Mute" })
})

// Every way out of a pause, muted or not. Only asking for the sound undoes her muting.
await play(async ({ run, eventually, hear, key }) => {
  const says = (when, words) => eventually(when, shown, it => it.status === words.status && it.button === words.button)
  const tap = async letter => { await key("keyDown", letter); await key("keyUp", letter) }
  const ways = { button: () => run(pressButton), shortcut: () => tap("m"), note: () => tap("a"), browser: () => run(resume) }
  await tap("a")
  await hear("the first tone", isTone(261.6))
  for (const isMuted of [false, true]) {
    for (const [way, comeBack] of Object.entries(ways)) {
      const when = `a pause that the ${way} ends, ${isMuted ? "while muted" : "while playing"}`
      if (isMuted && (await run(shown)).button === "Mute") await run(pressButton)
      await run(suspend)
      await sleep(1000)
      assert.deepEqual(await run(shown), paused, `Expected to be told of ${when}`)
      await comeBack()
      const staysMuted = isMuted && ["note", "browser"].includes(way)
      await says(when, staysMuted ? muted : playing)
      await hear(when, staysMuted ? isSilent : isTone(261.6))
      assert.equal(await run(() => window.ear.context.state), "running")
    }
  }
})

// The browser holds the sound back from the start, or in the middle, though she asks for it.
for (const [how, hasPlayed] of [["waits", false], ["waits", true], ["refuses", true]]) {
  await play(async ({ run, hear }) => {
    if (hasPlayed) {
      await run(pressButton)
      await hear("the first tone", isTone(261.6))
      await run(suspend)
      await sleep(1000)
    }
    await run(holdBack, how)
    await run(pressButton)
    await sleep(1000)
    assert.deepEqual(await run(shown), paused, `Expected to be told when the browser ${how}`)
    await run(() => window.relent())
    await run(pressButton)
    await hear("the tone, once the browser allows it", isTone(261.6))
    assert.deepEqual(await run(shown), playing)
  })
}
