#!/usr/bin/env node
// Double-clicks in the built page in real time, so that the page can move between the two clicks.
import assert from "node:assert"
import { setTimeout as sleep } from "node:timers/promises"
import { atDesk, entryNames, knob, lookedAt, named, plugs, stored } from "./support/pressing.mjs"

// A double click on a name just opens that patch, and one on a knob still resets it.
await atDesk(async ({ run, turn, click, doubleClickAt, openExample, reload }) => {
  await openExample("Brass lead")
  await turn("Speaker Volume", 30)
  const entry = await run(stored)
  for (const gap of [80, 150, 250]) {
    await reload()
    await click("My patches")
    await sleep(300)
    await doubleClickAt(540, 474, gap)
    assert.equal(await run(() => document.querySelector("dialog[open]")), null)
    assert.equal(await run(knob, "Oscillator 2 Fine"), "-8 ct")
    assert.equal(await run(stored), entry)
  }

  await reload()
  assert.equal(await run(knob, "Oscillator 2 Fine"), "-8 ct")
  await doubleClickAt(540, 474, 150)
  assert.equal(await run(knob, "Oscillator 2 Fine"), "0 ct")
})

// A double click on a cord just opens its close look.
await atDesk(async ({ run, doubleClickAt, openExample }) => {
  await openExample("Acid line")
  await doubleClickAt(545, 395, 150)
  assert.equal(await run(lookedAt), "Sequencer pitch out to Oscillator pitch in")
  assert.equal(await run(knob, "Sequencer Tempo"), "200 bpm")
  assert.equal(await run(stored), "[]")
})

// So does one anywhere along any cord, whatever the panel then moves under the pointer.
await atDesk(async ({ run, escape, clickAt, doubleClickAt, openExample }) => {
  const bareSpots = () => [...document.querySelectorAll(".cord .core")]
    .flatMap(path => [0.3, 0.5, 0.7].map(part => path.getPointAtLength(part * path.getTotalLength()).matrixTransform(path.getScreenCTM())))
    .filter(({ x, y }) => document.elementFromPoint(x, y).matches(".bench"))
    .map(({ x, y }) => [x, y])

  async function outcome() {
    const seen = { look: await run(lookedAt), stored: await run(stored), plugs: await run(plugs) }
    await escape()
    return seen
  }

  await openExample("Acid line")
  const spots = await run(bareSpots)
  assert(spots.length > 15)
  for (const [x, y] of spots) {
    await clickAt(x, y)
    await sleep(100)
    const once = await outcome()
    assert.notEqual(once.look, undefined)
    await doubleClickAt(x, y, 150)
    assert.deepEqual(await outcome(), once, `A double click at ${x}, ${y} did more than a click`)
  }
})

// A third click is as harmless as the second, and a later double click still resets a knob.
await atDesk(async ({ run, centerOf, clicksAt, doubleClickAt, openExample }) => {
  await openExample("Acid line")
  await clicksAt(3, 545, 395, 120)
  assert.equal(await run(lookedAt), "Sequencer pitch out to Oscillator pitch in")
  assert.equal(await run(knob, "Sequencer Tempo"), "200 bpm")
  assert.equal(await run(stored), "[]")
  await sleep(1000)
  await doubleClickAt(...await centerOf(`.dial:has(${named("Sequencer Tempo")})`), 120)
  assert.equal(await run(knob, "Sequencer Tempo"), "120 bpm")
  assert.deepEqual(await run(entryNames), ["Acid line"])
})
