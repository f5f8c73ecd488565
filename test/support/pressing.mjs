// Presses the built page with a mouse or with fingers, at a person's pace.
import { setTimeout as sleep } from "node:timers/promises"
import { play } from "./playing.mjs"

export const named = label => `[aria-label="${label}"]`

// These are run in the page.
export const stored = () => JSON.stringify(Object.entries(localStorage).filter(([key]) => key.startsWith("patches/")))
export const knob = name => document.querySelector(`[aria-label="${name}"]`).getAttribute("aria-valuetext")
export const lookedAt = () => document.querySelector(".close-look h2")?.textContent
export const modules = () => [...document.querySelectorAll(".module h2")].map(it => it.textContent)
export const entryNames = () => Object.keys(localStorage).filter(key => key.startsWith("patches/")).map(key => JSON.parse(localStorage[key]).name)
export const plugs = () => document.querySelectorAll(".loose").length

const inWindow = (width, height, mobile, steps) => play(async page => {
  const { run, send } = page
  async function openExample(title) {
    await run(() => document.querySelector(".examples").click())
    await run(name => [...document.querySelectorAll("[role=menuitem]")].find(it => it.textContent === name).click(), title)
    await sleep(300)
  }

  async function reload() {
    await run(() => { window.isOld = true })
    await send("Page.reload")

    // A question fails while the old page is going.
    const hasLoaded = () => run(() => !window.isOld && document.querySelector(".module") !== null).catch(() => false)
    for (let tries = 0; tries < 300 && !(await hasLoaded()); tries++) await sleep(100)
    await sleep(300)
  }

  async function escape() {
    await send("Input.dispatchKeyEvent", { type: "keyDown", key: "Escape", code: "Escape" })
    await sleep(400)
  }

  const centerOf = selector => run(it => {
    const { x, y, width, height } = document.querySelector(it).getBoundingClientRect()
    return [x + width / 2, y + height / 2]
  }, selector)

  await send("Emulation.setDeviceMetricsOverride", { width, height, deviceScaleFactor: 1, mobile })
  await send("Emulation.setTouchEmulationEnabled", { enabled: mobile, maxTouchPoints: 5 })
  await reload()
  await steps({ ...page, openExample, reload, escape, centerOf })
})

// Each event says when it happened, so that a slow machine doesn't stretch a double click.
async function repeat(times, gap, press) {
  const start = Date.now() / 1000
  for (let at = 0; at < times; at++) {
    if (at > 0) await sleep(gap)
    await press(at, start + at * gap / 1000)
  }
  await sleep(200)
}

export const atDesk = steps => inWindow(1400, 900, false, page => {
  async function clickAt(x, y, clickCount = 1, timestamp = undefined) {
    for (const type of ["mousePressed", "mouseReleased"]) {
      await page.send("Input.dispatchMouseEvent", { type, x, y, button: "left", clickCount, timestamp })
    }
  }

  const clicksAt = (times, x, y, gap) => repeat(times, gap, (at, time) => clickAt(x, y, at + 1, time))
  const doubleClickAt = (x, y, gap) => clicksAt(2, x, y, gap)
  return steps({ ...page, clickAt, clicksAt, doubleClickAt })
})

export const onPhone = steps => inWindow(390, 844, true, page => {
  const touch = (type, id, [x, y], timestamp) => page.send("Input.dispatchTouchEvent", { type, touchPoints: [{ id, x, y }], timestamp })
  async function tapAt(point, time) {
    for (const type of ["touchStart", "touchEnd"]) await touch(type, 2, point, time)
  }

  const tapTwice = (...points) => repeat(2, 150, (at, time) => tapAt(points[at], time))
  return steps({ ...page, touch, tapAt, tapTwice })
})
