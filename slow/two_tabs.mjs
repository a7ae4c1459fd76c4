#!/usr/bin/env node
// Opens a link, or issues, in one tab as another saves, over a range of gaps between the two.
// Run it from the project's top, after `stet build`.
import assert from "node:assert/strict"
import { setTimeout as sleep } from "node:timers/promises"
import { check, finish, heavyWay, linkTo } from "../test/lib/tabs.mjs"

// A browser has no lock on its storage, so nothing is promised of two saves that are this close.
const fewMilliseconds = 10

async function judge(first, second, verify) {
  await sleep(300)
  const apart = Math.abs(await first.savedAt() - await second.savedAt())
  if (apart <= fewMilliseconds) return `(not judged, with saves ${apart} ms apart)`
  await verify()
  return isNaN(apart) ? "(one save)" : `(saves ${apart} ms apart)`
}

const issued = async tab => (await tab.texts(".masthead [role=tab]")).filter(it => it[0] == "P")

async function runTheChiefsPlan(tab) {
  await tab.click("Borrow the Chief's plan")
  await tab.click("Run the night route")
  await tab.click("Skip to sunrise")
}

const dares = {}
let descentTime
await check("the Chief's plans give dares", async tab => {
  await tab.visit("/")
  for (const route of ["N99", "N38", "N1"]) {
    await tab.click(route)
    await runTheChiefsPlan(tab)
    const sunrise = Date.now()
    await tab.click("Unveil the plaque")
    descentTime = Date.now() - sunrise
    await tab.click("Dare a friend")
    await tab.until("dialog input")
    dares[route] = "/" + await tab.run(() => new URL(document.querySelector(".dare input").value).hash)
    await tab.click("Admire the Works")
  }
})

for (const gap of [0, 50, 100, 150, 200, 300]) {
  for (const [route, numbers] of [["N38", ["P1", "P2"]], ["N99", ["P1"]]]) {
    await check(`the N99 dare, and the ${route} dare ${gap} ms later`, async (first, second) => {
      await Promise.all([first.visit(dares.N99), sleep(gap).then(() => second.visit(dares[route]))])
      const said = [await first.until(".toast"), await second.until(".toast")]
      return judge(first, second, async () => {
        const entered = said.flatMap(it => it.match(/register as (P\d+)/)?.[1] ?? [])
        assert.deepEqual(entered.sort(), numbers)
        await first.reload()
        assert.deepEqual(await issued(first), numbers)
      })
    })
  }
}

for (const gap of [100, 200, 300, 400, 500]) {
  await check(`a link, ${gap} ms before P1's verdict`, async (first, second) => {
    await first.visit(dares.N1)
    await first.until(".toast", "P1")
    await runTheChiefsPlan(first)
    await sleep(descentTime - gap)
    await second.visit(dares.N99)
    await Promise.all([first.until(".verdict", "Delivered"), second.until(".toast", "P2")])
    return judge(first, second, async () => {
      await first.reload()
      await first.click("Plaques")
      assert.equal(await first.until("dialog h2"), "1 of 9 Great Works")
      assert.deepEqual(await issued(first), ["P1", "P2"])
    })
  })
}

// Finishes a scratch on P1 in the first tab, a while after the second has begun to let in P2.
async function scratchAfter(gap, first, second, begin) {
  await first.visit(dares.N1)
  await first.until(".toast", "P1")
  const end = await first.onGlass(430, 230)
  await first.hold(await first.onGlass(70, 110), end)
  await Promise.all([begin(), sleep(gap).then(() => first.letGo(end))])
  await second.until(".toast", "P2")
  return judge(first, second, async () => {
    await first.reload()
    assert.deepEqual(await first.texts(".marks .length"), ["379 mm"])
    assert.deepEqual(await issued(first), ["P1", "P2"])
  })
}

for (const gap of [20, 60, 100, 150, 250]) {
  await check(`a scratch, ${gap} ms after Issue`, async (first, second) => {
    await second.visit("/")
    await second.click("N99")
    await second.click("Make my own")
    await second.until("h2", "An Untitled Work")
    await sleep(100)
    const { chiefs_plan } = JSON.parse(Buffer.from(dares.N99.split("=")[1], "base64url"))
    await second.run(plan => {
      localStorage.draft = JSON.stringify({ ...JSON.parse(localStorage.draft), plans: { Draft: plan } })
    }, chiefs_plan)
    await second.reload()
    await second.click("Run the night route")
    await second.click("Skip to sunrise")
    await second.until(".verdict", "Delivered")
    const issue = await second.button("Issue")
    return scratchAfter(gap, first, second, () => second.press(issue))
  })
}

for (const gap of [250, 500, 1000, 2000]) {
  await check(`a scratch, ${gap} ms into a heavy link`, (first, second) =>
    scratchAfter(gap, first, second, () => second.visit(linkTo(heavyWay))))
}

await finish()
