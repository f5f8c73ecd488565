#!/usr/bin/env node
// Has the browser refuse the clipboard, which a page test can't, and follows the link that's made.
import assert from "node:assert"
import { atDesk, entryNames, modules } from "./support/pressing.mjs"

const first = ["Speaker", "Keyboard", "Oscillator"]

const refuseClipboard = () => {
  navigator.clipboard.writeText = () => Promise.reject(new DOMException("Refused", "NotAllowedError"))
}

const notice = () => document.querySelector(".toast")?.textContent
const fragment = () => location.hash.slice(1)

await atDesk(async ({ run, eventually, click }) => {
  await run(refuseClipboard)
  await click("Add Noise", "Copy a link to this patch")
  await eventually("a notice", notice, it => it?.includes("The link couldn't be copied, so it's in the address bar."))
  const linked = JSON.parse(Buffer.from(await run(fragment), "base64url"))
  assert.deepEqual(linked.modules.map(([, module]) => module.kind), ["speaker", "keyboard", "oscillator", "noise"])

  // Her own link isn't opened, so it makes no entry and no step of Undo.
  await click("Add Echo")
  await eventually("the link to leave the address bar", fragment, it => it === "")
  assert.deepEqual(await run(entryNames), ["One tone"])
  await click("Undo", "Undo")
  assert.deepEqual(await run(modules), first)
  assert(await run(() => document.querySelector(`[aria-label="Undo"]`).disabled))
})
