#!/usr/bin/env node
// Has the browser pause the sound, as a phone call would, and reads what the page then says.
import assert from "node:assert"
import { setTimeout as sleep } from "node:timers/promises"
import { isTone, play } from "./support/playing.mjs"

const paused = "The browser has paused the sound."

const shown = () => ({
  status: document.querySelector(".problem")?.textContent,
  button: document.querySelector(".sound").textContent.trim(),
})

const suspend = () => window.ear.context.suspend()
const pressButton = () => document.querySelector(".sound").click()

await play(async ({ run, hear, click }) => {
  await run(pressButton)
  await hear("the first tone", isTone(261.6))
  await run(suspend)
  await sleep(1000)
  assert.deepEqual(await run(shown), { status: paused, button: "Turn sound on" })
  await click("Add Filter", "Filter out", "Speaker in")
  await sleep(1000)
  assert.deepEqual(await run(shown), { status: paused, button: "Turn sound on" })
  await run(pressButton)
  await sleep(2000)
  assert.deepEqual(await run(shown), { status: "Filter has nothing in its “in”.", button: "Mute" })
})
