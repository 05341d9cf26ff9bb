#!/usr/bin/env node
// The Staff Room's list in a real browser, where tabs race and a crash loses what isn't on disk.
import { deepEqual } from "node:assert/strict"
import { test } from "node:test"
import { setTimeout as sleep } from "node:timers/promises"
import { inFreshBrowser, serve } from "./support/chromium.mjs"

const site = await serve(process.env.SITE)

// If a browser stops answering, this ends the script, and the browser goes with it.
setTimeout(() => process.exit(1), 300_000).unref()

// A crash can take what was done in the moment before it. This allows for a slow machine.
const timeToSave = 2000

function friendsLink(title) {
  const orders = [{ sum: "ladder+cane-candle=dear", plea: "" }]
  const decoys = ["ship", "mop", "pot", "bell", "planet", "moth", "pen"]
  return `${site}#set-${Buffer.from(JSON.stringify({ title, orders, decoys })).toString("base64url")}`
}

async function setRoom(browser, title) {
  const tab = await browser.open(`${site}#staff`)
  await tab.type("[aria-label='Title']", title)
  await tab.type("[aria-label='Order 1']", "DEAR")
  await tab.click("form button")
  await tab.waitFor(".register li")
  return tab
}

async function listed(tab) {
  await tab.waitFor(".register li")
  return tab.texts(".register li a")
}

// Opens the links at the same moment in background tabs, and then looks at each and closes it.
async function openTogether(browser, titles) {
  const tabs = await Promise.all(titles.map(title => browser.open(friendsLink(title), { background: true })))
  await sleep(3000)
  for (const tab of tabs) {
    await tab.show()
    await tab.waitFor(".shelf")
    await tab.close()
  }
}

// Opens a link, and closes it as soon as the room shows.
async function glanceAt(browser, title) {
  const tab = await browser.open(friendsLink(title))
  await tab.waitFor(".shelf")
  await tab.close()
}

const friends = ["Ann", "Ben", "Cy", "Di", "Ed", "Flo", "Gus", "Hal"]

for (const titles of [friends.slice(0, 3), friends]) {
  test(`${titles.length} links that are opened together are all listed`, () => inFreshBrowser(async browser => {
    const tab = await setRoom(browser, "Mine")
    await openTogether(browser, titles)
    await tab.reload()
    const [first, ...others] = await listed(tab)
    deepEqual([first, others.sort()], ["Mine", titles])
  }))
}

// Sets "Mum", and then kills the browser and starts it again.
async function crashAfterMum(browser) {
  await setRoom(browser, "Mum")
  await sleep(timeToSave)
  await browser.kill()
  await browser.start()
}

test("after a crash, a room that's left at once for the Staff Room is listed", () => inFreshBrowser(async browser => {
  await crashAfterMum(browser)
  const tab = await browser.open(friendsLink("Gran"))
  await tab.waitFor(".shelf")
  await tab.click("a.staff")
  await sleep(5000)
  deepEqual(await listed(tab), ["Mum", "Gran"])
  await tab.reload()
  deepEqual(await listed(tab), ["Mum", "Gran"])
}))

test("after a crash, every room is listed, however its link is opened", () => inFreshBrowser(async browser => {
  await crashAfterMum(browser)
  await glanceAt(browser, "Gran")
  await openTogether(browser, friends)
  await listed(await browser.open(`${site}#staff`))
  await sleep(timeToSave)
  await browser.kill()
  await browser.start()
  const [first, second, ...others] = await listed(await browser.open(`${site}#staff`))
  deepEqual([first, second, others.sort()], ["Mum", "Gran", friends])
}))

test("a forgotten room stays gone after a crash, until its link is opened", () => inFreshBrowser(async browser => {
  for (const title of ["Ann", "Ben", "Cy"]) await glanceAt(browser, title)
  await browser.quit()
  await browser.start()
  const tab = await browser.open(`${site}#staff`)
  deepEqual(await listed(tab), ["Ann", "Ben", "Cy"])
  for (const title of ["Ann", "Ben"]) {
    await tab.click(`[aria-label='Forget ${title}']`)
    await tab.click("dialog button:last-of-type")
    await sleep(timeToSave)
  }

  await browser.kill()
  await browser.start()
  await glanceAt(browser, "Ann")
  deepEqual(await listed(await browser.open(`${site}#staff`)), ["Cy", "Ann"])
}))
