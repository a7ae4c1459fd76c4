#!/usr/bin/env node
// A tab that's busy hears nothing of what others save, and then the browser hands it the presses
// that have waited before it hands over that news. So for each way of saving, this has another tab
// save to every kind of commission during a busy spell, and checks that both tabs' work is kept.
import assert from "node:assert/strict"
import { setTimeout as sleep } from "node:timers/promises"
import { isDeepStrictEqual } from "node:util"
import { check, finish, heavyWay, linkTo, shortWay } from "./lib/tabs.mjs"

const titled = title => ({ ...shortWay, terms: { ...shortWay.terms, title } })
const entry = (charter, plans = {}) => ({ charter, plans })
const plan = shortWay.chiefs_plan
const plaque = { spans: [400], scratched: 379, specks: 1, honour: "sound" }

const atFirst = {
  plans: {},
  works: {},
  issued: { P1: entry(shortWay), P2: entry(titled("Two")), P3: entry(titled("Three")) },
  draft: { terms: heavyWay.terms, plans: { Draft: heavyWay.chiefs_plan }, witnessed: [heavyWay] },
}

// The other tab draws on N9 and P2, earns their plaques, withdraws P3, and enters it anew and P4.
const news = [
  ["issued", "P3", undefined],
  ["plans", "N9", plan],
  ["works", "N9", plaque],
  ["issued", "P2", { ...entry(titled("Two"), { P2: plan }), plaque }],
  ["issued", "P3", entry(titled("Another Three"))],
  ["issued", "P4", entry(titled("Four"))],
]

const saved = tab => tab.run(keys => {
  return Object.fromEntries(keys.map(key => [key, JSON.parse(localStorage[key])]))
}, Object.keys(atFirst))

// A field that's saved as null is the same as one that's left out.
const plain = value => JSON.parse(JSON.stringify(value, (_, it) => it ?? undefined))

// `begin` gives the tab something to save, at the end of a busy spell. It calls `meanwhile` once the
// spell has begun. `isDone` says whether the saved data shows that work.
function race(title, route, begin, isDone, changes = news) {
  return check(title, async (busy, other) => {
    await other.visit("/icon.svg")
    await other.until("svg")
    await other.run(all => {
      for (const key in all) localStorage[key] = JSON.stringify(all[key])
    }, atFirst)
    await busy.visit("/")
    await busy.click(route)
    await begin(busy, async () => {
      await sleep(150)
      await other.run(changes => {
        for (const [key, name, value] of changes) {
          const whole = { ...JSON.parse(localStorage[key]), [name]: value ?? undefined }
          localStorage[key] = JSON.stringify(whole)
        }
      }, changes)
    })

    for (const start = Date.now(); Date.now() - start < 10_000; await sleep(50)) {
      if (await isDone(await saved(other), busy)) break
    }

    await sleep(200)
    const after = await saved(other)
    for (const [key, name, value] of changes.filter(it => it[2])) {
      const isKept = Object.keys(value).every(field => {
        return isDeepStrictEqual(plain(after[key][name]?.[field] ?? "lost"), value[field])
      })
      assert.ok(isKept, `the other tab's change to ${name} is lost from "${key}"`)
    }

    assert.ok(await isDone(after, busy), "the busy tab's own work is lost")
  })
}

// Stands for whatever may hold a tab up, such as opening a heavy commission or drawing up a dare.
const stall = (tab, time = 1000) =>
  tab.run(time => { for (const start = Date.now(); Date.now() - start < time;); }, time)

const pressing = label => async (tab, meanwhile) => {
  const button = await tab.button(label)
  await Promise.all([stall(tab), meanwhile().then(() => tab.press(button))])
}

async function scratchingTwice(tab, meanwhile) {
  const ends = await Promise.all([100, 200, 300, 400].map(down => tab.onGlass(500, down)))
  const scratch = () => Promise.all([tab.drag(ends[0], ends[1]), tab.drag(ends[2], ends[3])])
  await Promise.all([stall(tab), meanwhile().then(scratch)])
}

async function delivering(tab, meanwhile) {
  for (const label of ["Borrow the Chief's plan", "Run the night route", "Skip to sunrise"]) {
    await tab.click(label)
  }

  // The verdict falls due during the stall.
  await sleep(3000)
  await Promise.all([stall(tab, 6000), meanwhile()])
}

const hasHeavyWay = it => it.issued.P5?.charter.terms.title == heavyWay.terms.title

await race("opening a link", "N1", (tab, meanwhile) => {
  return Promise.all([tab.visit(linkTo(heavyWay)), meanwhile()])
}, hasHeavyWay)

await race("issuing", "Draft", (tab, meanwhile) => {
  return Promise.all([tab.click("Issue"), meanwhile()])
}, hasHeavyWay)

await race("withdrawing", "P1", async (tab, meanwhile) => {
  await tab.click("Withdraw")
  await sleep(600)
  await pressing("Withdraw it")(tab, meanwhile)
}, it => !it.issued.P1)

await race("scratching on N1", "N1", scratchingTwice, it => it.plans.N1?.guides.length == 2)
await race("scratching on P1", "P1", scratchingTwice, it => it.issued.P1.plans.P1?.guides.length == 2)
await race("earning N1's plaque", "N1", delivering, it => it.works.N1)

// The other tab also takes the dust off P1 itself, and the plaque has to go beside that plan.
await race("earning P1's plaque", "P1", delivering, it => it.issued.P1.plaque, [
  ...news,
  ["issued", "P1", entry(shortWay, { P1: { ...plan, specks: [] } })],
])

// Where both tabs draw on the same glass, the plan that was saved stands, and the busy tab shows it.
const showsThePlan = async (_, tab) => (await tab.texts(".marks .length")).join() == "379 mm"
await race("scratching on the same glass", "N9", scratchingTwice, showsThePlan)
await race("wiping the same draft", "Draft", pressing("Wipe"), showsThePlan, [
  ["draft", "plans", { Draft: plan }],
])

await check("a scratch is saved even if the page is reloaded at once", async tab => {
  await tab.visit("/")
  await tab.until("#glass")
  for (let down = 40; down <= 400; down += 40) {
    await tab.drag(await tab.onGlass(500, down), await tab.onGlass(550, down))
    await tab.reload()
    await tab.until("#glass")
  }

  assert.equal((await tab.texts(".marks .length")).length, 10)
})

await finish()
