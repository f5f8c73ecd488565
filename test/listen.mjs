#!/usr/bin/env node
// Looks at cords and listens to them in the built page, and measures what reaches the output.
import assert from "node:assert"
import { setTimeout as sleep } from "node:timers/promises"
import { isSilent, isTone, play } from "./support/playing.mjs"

const status = () => [...document.querySelectorAll(".verdict p")].map(it => it.textContent.trim()).filter(Boolean).join(" | ")
const numbers = () => [...document.querySelectorAll(".numbers p")].map(it => it.textContent).join(" | ")
const press = label => [...document.querySelectorAll("button")].find(it => it.textContent.trim() === label).click()
const choose = cord => document.querySelector(`[aria-label="${cord}"]`).dispatchEvent(new MouseEvent("click"))

function keepEachStatus() {
  const verdict = document.querySelector(".verdict")
  window.said = []
  new MutationObserver(() => window.said.push(verdict.textContent)).observe(verdict, { subtree: true, childList: true, characterData: true })
}

await play(async ({ run, send, eventually, hear, key, turn, click }) => {
  const says = words => eventually(words, status, it => it === words)
  const shows = pattern => eventually(pattern, numbers, it => pattern.test(it))
  const shut = "Speaker ← Amplifier | A signal reaches Amplifier, but nothing opens it. | Plug an Envelope into its “level”, or turn up Open."
  const oscillator = "Listening to Oscillator out, not the whole patch"

  // Listening is what turns the sound on here.
  await click("Add Amplifier", "Oscillator out", "Amplifier in", "Amplifier out", "Speaker in")
  await says(shut)
  await run(choose, "Oscillator out to Amplifier in")
  await run(press, "Listen here")
  await hear("the Oscillator, before the shut Amplifier", isTone(261.6))
  await says(oscillator)

  await key("keyDown", "h")
  await shows(/^440 Hz, A4, 0 cents/)
  await run(press, "Freeze")
  await key("keyDown", "k")
  await hear("the C above, while the picture is frozen", isTone(523.3))
  assert.match(await run(numbers), /^440 Hz/)
  await run(press, "Freeze")
  await shows(/^523 Hz, C5, 0 cents/)

  await run(() => window.ear.context.suspend())
  await says("The browser has paused the sound. | Press “Turn sound on”, or play a key.")
  await run(press, "Turn sound on")
  await says(oscillator)

  await run(choose, "Amplifier out to Speaker in")
  await hear("nothing from the shut Amplifier", isSilent)
  await says("Listening to Amplifier out, not the whole patch | This cord has no tone.")
  await run(choose, "Oscillator out to Amplifier in")
  await hear("the Oscillator again", isTone(523.3))
  await run(keepEachStatus)
  await send("Input.dispatchKeyEvent", { type: "keyDown", key: "Escape", code: "Escape" })
  await sleep(2000)
  assert.equal(await run(status), shut)
  assert.deepEqual(await run(() => window.said.filter(it => !it.includes("nothing opens it"))), [])
  await hear("the silent patch", isSilent)

  // Three squares at full volume.
  await click("Oscillator square", "Add Mixer", "Mixer out", "Amplifier in")
  for (const input of "ABC") await click("Oscillator out", `Mixer ${input} in`)
  for (const knob of ["Speaker Volume", "Mixer Level A", "Mixer Level B", "Mixer Level C"]) await turn(knob, 100)
  await run(choose, "Mixer out to Amplifier in")
  await shows(/Lowest -3\.00, highest 3\.00$/)
  await run(press, "Listen here")
  for (let times = 0; times < 5; times++) {
    const { peak } = await hear("the Mixer", ({ peak }) => peak > 0.45)
    assert(peak <= 0.5, `${peak} is over the volume limit`)
    await sleep(200)
  }

  // Listening doesn't undo her muting.
  const muted = "Listening to Mixer out, not the whole patch | The sound is muted."
  await run(press, "Mute")
  await says(muted)
  await run(press, "Listen here")
  await run(press, "Listen here")
  await hear("nothing while muted", isSilent)
  assert.equal(await run(status), muted)
})
