#!/usr/bin/env node
// Double-clicks in the built page in real time, so that the page can move between the two clicks.
import assert from "node:assert"
import { setTimeout as sleep } from "node:timers/promises"
import { play } from "./support/playing.mjs"

const stored = () => JSON.stringify(Object.entries(localStorage).filter(([key]) => key.startsWith("patches/")))
const knob = name => document.querySelector(`[aria-label="${name}"]`).getAttribute("aria-valuetext")
const lookedAt = () => document.querySelector(".close-look h2")?.textContent

const atDesk = steps => play(async page => {
  const { run, send, eventually } = page
  async function clickAt(x, y, clickCount = 1) {
    for (const type of ["mousePressed", "mouseReleased"]) await send("Input.dispatchMouseEvent", { type, x, y, button: "left", clickCount })
  }

  async function doubleClickAt(x, y, gap) {
    await clickAt(x, y)
    await sleep(gap)
    await clickAt(x, y, 2)
    await sleep(200)
  }

  async function openExample(title) {
    await run(() => document.querySelector(".examples").click())
    await run(name => [...document.querySelectorAll("[role=menuitem]")].find(it => it.textContent === name).click(), title)
    await sleep(300)
  }

  async function reload() {
    await run(() => { window.isOld = true })
    await send("Page.reload")
    await eventually("the page", () => !window.isOld && document.querySelector(".module") !== null, it => it)
    await sleep(300)
  }

  await send("Emulation.setDeviceMetricsOverride", { width: 1400, height: 900, deviceScaleFactor: 1, mobile: false })
  await steps({ ...page, clickAt, doubleClickAt, openExample, reload })
})

// A double click on a name just opens that patch, and one on a knob still resets it.
await atDesk(async ({ run, click, doubleClickAt, openExample, reload }) => {
  await openExample("Brass lead")
  await run(() => {
    const volume = document.querySelector(`[aria-label="Speaker Volume"]`)
    volume.value = 30
    volume.dispatchEvent(new Event("input", { bubbles: true }))
  })
  const entry = await run(stored)
  for (const gap of [80, 150, 250]) {
    await reload()
    await click("My patches")
    await sleep(300)
    await doubleClickAt(540, 474, gap)
    assert.equal(await run(() => document.querySelector("dialog[open]")), null)
    assert.equal(await run(knob, "Oscillator 2 Fine"), "-8 ct")
    assert.equal(await run(stored), entry)
  }

  await reload()
  assert.equal(await run(knob, "Oscillator 2 Fine"), "-8 ct")
  await doubleClickAt(540, 474, 150)
  assert.equal(await run(knob, "Oscillator 2 Fine"), "0 ct")
})

// A double click on a cord just opens its close look.
await atDesk(async ({ run, doubleClickAt, openExample }) => {
  await openExample("Acid line")
  await doubleClickAt(545, 395, 150)
  assert.equal(await run(lookedAt), "Sequencer pitch out to Oscillator pitch in")
  assert.equal(await run(knob, "Sequencer Tempo"), "200 bpm")
  assert.equal(await run(stored), "[]")
})
