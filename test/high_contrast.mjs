#!/usr/bin/env node
// The built page in forced colors, which a page test can't turn on.
import assert from "node:assert/strict"
import { withChromium } from "./chromium.mjs"

const winter = [".go", "Skip ahead"]

async function buy(tab, ...coats) {
  for (const [cousin, color, size] of coats) await tab.click(`For ${cousin}`, color, size, ...winter)
}

async function followHints(tab, years) {
  for (let year = 0; year < years; year++) await tab.click("Hint", ...winter)
}

async function textsOf(tab, selector) {
  await tab.until(selector, selector => !!document.querySelector(selector), selector)
  return tab.run(selector => [...document.querySelectorAll(selector)].map(it => it.innerText), selector)
}

// Runs in the page. Gives each text within the matches whose contrast is under WCAG's 4.5.
async function faintTexts(selector) {
  const transitions = document.getAnimations().filter(it => it instanceof CSSTransition)
  await Promise.allSettled(transitions.map(it => it.finished))

  const pen = new OffscreenCanvas(1, 1).getContext("2d", { willReadFrequently: true })
  function brightness(layers) {
    for (const color of ["white", ...layers]) {
      pen.fillStyle = color
      pen.fillRect(0, 0, 1, 1)
    }
    const [r, g, b] = [...pen.getImageData(0, 0, 1, 1).data]
      .map(it => it / 255).map(it => it <= 0.04045 ? it / 12.92 : ((it + 0.055) / 1.055) ** 2.4)
    return 0.2126 * r + 0.7152 * g + 0.0722 * b + 0.05
  }

  const behind = it => it ? [...behind(it.parentElement), getComputedStyle(it).backgroundColor] : []
  const hasText = it => [...it.childNodes].some(node => node instanceof Text && node.data.trim())
  return [...document.querySelectorAll(`:is(${selector}), :is(${selector}) *`)]
    .filter(it => hasText(it) && it.checkVisibility() && !it.closest("svg, :disabled, [aria-disabled=true]"))
    .filter(it => {
      const [ink, paper] = [[...behind(it), getComputedStyle(it).color], behind(it)].map(brightness)
      return Math.max(ink, paper) / Math.min(ink, paper) < 4.5
    })
    .map(it => it.textContent)
}

async function oneStarForTheHartleys(tab) {
  await tab.visit("/")
  await buy(tab, ["Ada", "brown", "9 roomy"], ["Pip", "yellow", "4 snug"], ["Ada", "brown", "9 snug"])
  assert.deepEqual(await textsOf(tab, ".ending .stars"), ["★☆☆"])
  await tab.click("Album")
  assert.deepEqual(await textsOf(tab, ".photo .stars"), ["★☆☆", ...Array(7).fill("☆☆☆")])
  assert.deepEqual(await tab.run(faintTexts, ".photo b"), [])
}

async function threeHousesOnEasyStreet(tab) {
  await tab.visit("/?street=easy-street&house=1")
  await followHints(tab, 3)
  await tab.click("Next house: 2 Easy Street")
  await buy(tab, ["Cal", "blue", "8 roomy"], ["Lucy", "blue", "8 huge"], ["Cal", "blue", "8 snug"])
  await tab.click("Next house: 3 Easy Street")
  await followHints(tab, 1)
  await tab.click("Album")
  assert.deepEqual(await textsOf(tab, ".played .stars"), ["★★★", "★★☆", "☆☆☆"])
}

// Wherever stars show, their shapes say what a screen reader is told, and every word can be read.
async function everyScreen(tab) {
  const faults = []
  async function look(screen, selector = "body") {
    await textsOf(tab, selector)
    const ratings = await tab.run(() =>
      [...document.querySelectorAll("[aria-label$='of 3 stars']")].map(it => [it.ariaLabel, it.innerText]))
    for (const [label, shapes] of ratings) {
      const count = shape => shapes.split(shape).length - 1
      if (label !== `${count("★")} of ${count("★") + count("☆")} stars`) faults.push(`${screen}: ${shapes} for ${label}`)
    }
    for (const text of await tab.run(faintTexts, selector)) faults.push(`${screen}: "${text}" is too faint`)
  }

  // Chapters and houses have each number of stars, and one story is damaged, for its notice.
  await tab.visit("/")
  await tab.run(save => localStorage.setItem("hand-me-down-coats", save), JSON.stringify({
    records: [[1958, 1], [1965, 3], [1973, 9], [1982, -1], [1000001, 2], [1000002, 2], [1000003, 9], [1000004, null]]
      .map(([key, best]) => [key, { moves: [], kept: [{ patch: 0 }], best }]),
  }))
  await tab.visit("/?street=easy-street&house=4")
  await tab.click("Album")
  await look("the album, from a house", ".album")
  await tab.click("The Hartleys")
  await tab.run(() => { Storage.prototype.setItem = () => { throw new DOMException("", "QuotaExceededError") } })
  await tab.click("Patch", "Cora, 3 winters", ...winter)
  await look("a lost story")
  await tab.click("Undo")
  for (const year of [1951, 1952, 1953]) {
    await tab.click("Hint")
    await look(`the hint for ${year}`)
    await tab.click(...winter)
  }
  await look("a win")
  await tab.click("Album")
  await look("the album, from a chapter", ".album")
  await tab.click("Close", "How to play")
  await look("how to play", ".help")
  assert.ok(faults.length === 0, [...new Set(faults)].join("\n"))
}

await withChromium(process.env.SITE, async openTab => {
  for (const scheme of ["light", "dark"]) {
    for (const check of [oneStarForTheHartleys, threeHousesOnEasyStreet, everyScreen]) {
      const tab = await openTab()
      await tab.send("Emulation.setEmulatedMedia", {
        features: [{ name: "forced-colors", value: "active" }, { name: "prefers-color-scheme", value: scheme }],
      })
      await check(tab).catch(error => {
        console.error(`${check.name}, in ${scheme}: ${error.message}`)
        process.exitCode = 1
      })
    }
  }
})
