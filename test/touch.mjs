#!/usr/bin/env node
// Taps on a phone in ways that a page test can't: twice in quick succession, or with the sound on.
import assert from "node:assert"
import { setTimeout as sleep } from "node:timers/promises"
import { isSilent } from "./support/playing.mjs"
import { knob, lookedAt, modules, named, onPhone, plugs, stored } from "./support/pressing.mjs"

const cutoff = ".kind-filter .dial:first-child"

await onPhone(async ({ run, send, click, centerOf, tapTwice, openExample }) => {
  await openExample("Brass lead")

  // A double tap that closes a dialog works nothing that was under it, though the finger slips.
  const under = ["Remove Envelope", "Filter Bypass", "Filter high", "Filter in", "Mixer out to Filter in"].map(named)
  for (const selector of [...under, cutoff]) {
    await click("My patches")
    await sleep(500)
    const [x, y] = await centerOf(named("Close")), slipped = [x - 9, y + 4]
    await click("Close")
    const [fromX, fromY] = await centerOf(selector)
    await send("Input.dispatchMouseEvent", { type: "mouseWheel", x: 200, y: 300, deltaX: fromX - slipped[0], deltaY: fromY - slipped[1] })
    await sleep(200)
    const [toX, toY] = await centerOf(selector)
    assert(Math.hypot(toX - slipped[0], toY - slipped[1]) < 1, `${selector} wasn't panned under the finger`)
    await click("My patches")
    await sleep(500)
    await tapTwice([x, y], slipped)
    const seen = [await run(() => document.querySelector("dialog[open]")), await run(stored), await run(plugs), await run(lookedAt)]
    assert.deepEqual(seen, [null, "[]", 0, undefined], `The second tap worked ${selector}`)
  }

  // A double tap resets the knob that it's on, but not one that only its second tap is on.
  await openExample("Acid line")
  await openExample("Brass lead")
  const [x, y] = await centerOf(cutoff)
  await tapTwice([x + 12, y], [x, y])
  assert.equal(await run(knob, "Filter Cutoff"), "260 Hz")
  await sleep(500)
  await tapTwice([x, y], [x + 2, y])
  assert.equal(await run(knob, "Filter Cutoff"), "800 Hz")

  // Quick taps on two small buttons side by side each count.
  const isChosen = label => run(it => document.querySelector(it).ariaPressed === "true", named(label))
  await tapTwice(await centerOf(named("Oscillator square")), await centerOf(named("Oscillator random")))
  assert(await isChosen("Oscillator random"))
  await click("Undo")
  assert(await isChosen("Oscillator square"))
})

// Both taps of a double one count, when they're on the same button.
await onPhone(async ({ run, centerOf, tapTwice }) => {
  await run(it => document.querySelector(it).scrollIntoView(), named("Add Noise"))
  for (const [label, added] of [["Add Noise", ["Noise", "Noise 2"]], ["Undo", []]]) {
    const point = await centerOf(named(label))
    await tapTwice(point, point)
    assert.deepEqual(await run(modules), ["Speaker", "Keyboard", "Oscillator", ...added])
  }
})

// With a note held, a double tap still resets a knob, and a finger that only rests presses nothing.
await onPhone(async ({ run, click, hear, touch, tapAt, centerOf, tapTwice, openExample }) => {
  await openExample("Brass lead")
  const [x, y] = await centerOf(named("A4"))
  await touch("touchStart", 1, [x, y + 25])
  const dial = await centerOf(cutoff)
  await tapTwice(dial, dial)
  assert.equal(await run(knob, "Filter Cutoff"), "800 Hz")
  await hear("the note", ({ peak }) => peak > 0.05)

  const entry = await run(stored), remove = await centerOf(named("Remove Envelope"))
  await touch("touchStart", 2, remove)
  await sleep(2500)
  await touch("touchEnd", 2, remove)
  assert.equal(await run(stored), entry)

  // A tap also puts the caret in a field, closes a dialog from outside, and mutes the sound.
  await click("My patches", "Rename Brass lead")
  await sleep(500)
  await run(() => document.activeElement.blur())
  await tapAt(await centerOf(named("Name")))
  assert.equal(await run(() => document.activeElement.ariaLabel), "Name")
  await tapAt([195, 150])
  await sleep(500)
  assert.equal(await run(() => document.querySelector("dialog[open]")), null)
  await tapAt(await centerOf(".sound"))
  await hear("nothing once it's muted", isSilent)
  assert.equal(await run(it => document.querySelector(it).ariaPressed, named("A4")), "true")
})
