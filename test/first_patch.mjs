#!/usr/bin/env node
// Follows README.md's first patch with a mouse, and checks what it says that you'll hear and read.
import { setTimeout as sleep } from "node:timers/promises"
import { isSilent, isTone } from "./support/playing.mjs"
import { atDesk, named } from "./support/pressing.mjs"

const problem = () => document.querySelector(".problem")?.textContent

await atDesk(async ({ send, eventually, hear, centerOf, clickAt }) => {
  const says = words => eventually(words, problem, it => it === words)
  async function press(...selectors) {
    for (const selector of selectors) {
      await clickAt(...await centerOf(selector))
      await sleep(500)
    }
  }

  await press(".sound")
  await hear("a steady tone", isTone(261.6))

  await press(...["Add Amplifier", "Amplifier out", "Speaker in"].map(named))
  await says("Amplifier has nothing in its “in”.")
  await hear("nothing from an empty Amplifier", isSilent)

  await press(...["Oscillator out", "Amplifier in"].map(named))
  await says("A signal reaches Amplifier, but nothing opens it.")
  await hear("nothing from a shut Amplifier", isSilent)

  const [x, y] = await centerOf(`.dial:has(${named("Amplifier Open")})`)
  for (const [type, up] of [["mousePressed", 0], ["mouseMoved", 180], ["mouseReleased", 180]]) {
    await send("Input.dispatchMouseEvent", { type, x, y: y - up, button: "left", clickCount: 1 })
  }
  await says("Your patch is playing.")
  await hear("the tone again", isTone(261.6))
})
