#!/usr/bin/env node
// Page tests have no audio thread. So this plays the built page in real time, and listens to what
// reaches the browser's output.
import assert from "node:assert"
import { isSilent, isTone, play } from "./support/playing.mjs"

await play(async ({ run, eventually, hear, key, turn, click }) => {
  await key("keyDown", "h")
  await hear("the A that the first key plays", isTone(440))
  await key("keyDown", "a")
  await hear("middle C", isTone(261.6))
  await key("keyDown", "m")
  await hear("nothing while muted", isSilent)
  await key("keyDown", "m")
  await hear("the tone again", isTone(261.6))

  const heading = () => document.querySelector(".verdict h2").textContent
  for (const [volume, size, status] of [[1, 0.005, "Silent"], [2, 0.01, "Signal at the speaker"]]) {
    await turn("Speaker Volume", volume)
    await hear(`the tone at ${volume}%`, ({ peak }) => Math.abs(peak - size) < 0.0005)
    await eventually(status, heading, it => it === status)
  }
  await turn("Speaker Volume", 40)

  await click("Add Amplifier", "Oscillator out", "Amplifier in", "Amplifier out", "Speaker in")
  await hear("nothing from a shut Amplifier", isSilent)
  await click("Amplifier Bypass")
  await hear("the tone through the bypassed Amplifier", isTone(261.6))
  await click("Amplifier Bypass")
  await hear("nothing once it's switched back in", isSilent)
  await click("Amplifier Bypass")
  await hear("the tone once more", isTone(261.6))

  await click("Add Mixer", "Mixer out", "Speaker in")
  await hear("nothing from an empty mixer", isSilent)
  await click("Oscillator out", "Mixer A in", "Mixer out", "Mixer B in")
  for (const knob of ["Speaker Volume", "Mixer Level B"]) await turn(knob, 100)
  const { peak } = await hear("a runaway loop", ({ peak }) => peak > 0.49)
  assert(peak <= 0.5, `${peak} is over the volume limit`)

  // The screen's limit lines are 24 from its middle.
  const drawnPeak = () => Math.max(...[...document.querySelector(".screen polyline").points].map(it => it.y))
  await eventually("the screen to show what's heard", drawnPeak, height => height > 23.5 && height <= 24)
})
