// Measures how plainly a part of the page shows, from pictures of it.

// This runs in the page, and defines `ink`.
export function addInk() {
  const requestFrame = requestAnimationFrame
  let heldFrames
  window.requestAnimationFrame = draw => requestFrame(time => heldFrames ? heldFrames.push(draw) : draw(time))

  async function luminancesOf(png) {
    const picture = await createImageBitmap(new Blob([Uint8Array.from(atob(png), it => it.charCodeAt(0))]))
    const pen = new OffscreenCanvas(picture.width, picture.height).getContext("2d")
    pen.drawImage(picture, 0, 0)
    const { data } = pen.getImageData(0, 0, picture.width, picture.height)
    const light = at => (data[at] / 255) ** 2.2
    return Array.from({ length: data.length / 4 }, (_, i) => 0.2126 * light(4 * i) + 0.7152 * light(4 * i + 1) + 0.0722 * light(4 * i + 2))
  }

  // Each of these takes something away from an element, and returns a function that puts it back.
  const erasers = {
    shape(element) {
      const parts = [element, ...element.children]
      for (const part of parts) part.style.visibility = part === element ? "hidden" : "visible"
      return () => parts.forEach(part => part.style.visibility = "")
    },
    class(element, name) {
      const classes = element.classList.value
      element.classList.remove(name)
      return () => element.classList.value = classes
    },
  }

  // A verdict that lasted one frame has too little room for its pattern.
  const widest = selector =>
    [...document.querySelectorAll(selector)].reduce((best, it) => it.clientWidth > best.clientWidth ? it : best)
  const wordsOf = element => [...element.childNodes].find(node => node.nodeType === Node.TEXT_NODE && node.data.trim())
  const ratio = (a, b) => (Math.max(a, b) + 0.05) / (Math.min(a, b) + 0.05)

  const kindsSeen = new Set()
  const nameOf = element =>
    [element.localName, ...element.classList, element.dataset.tone, element.ariaPressed].filter(Boolean).join(".")

  window.ink = {
    // Stops the page's frames at the first that has all of these in it.
    async holdAt(selectors) {
      const deadline = performance.now() + 20_000
      while (!selectors.every(it => document.querySelector(it))) {
        if (performance.now() > deadline) throw Error(`the page never showed ${selectors}`)
        await new Promise(requestFrame)
      }
      heldFrames = []
      const still = new CSSStyleSheet()
      still.replaceSync("* { transition: none !important; animation: none !important }")
      document.adoptedStyleSheets = [...document.adoptedStyleSheets, still]
    },
    release() {
      heldFrames.forEach(draw => requestFrame(draw))
      heldFrames = undefined
    },

    // One of each kind of text, shape and class that's showing, and that hasn't been listed before.
    newParts() {
      return [...(document.querySelector("dialog[open]") ?? document.querySelector("main")).querySelectorAll("*")].flatMap(element => {
        const kind = [element.parentElement.parentElement, element.parentElement, element].map(nameOf).join(" ")
        const { width, height } = element.getBoundingClientRect()
        if (width + height === 0 || element.closest(":disabled")) return []
        element.dataset.kind = kind
        if (kindsSeen.has(kind)) return []
        kindsSeen.add(kind)
        const selector = `[data-kind="${kind}"]`
        const classes = element.closest("svg") ? [] : [...element.classList].map(name => [selector, "class", name])
        return [[selector, wordsOf(element) ? "text" : "shape"], ...classes]
      })
    },
    boxOf(selector) {
      const { x, y, width, height } = widest(selector).getBoundingClientRect()
      return { x: Math.floor(x) - 4, y: Math.floor(y) - 4, width: Math.ceil(width) + 8, height: Math.ceil(height) + 8 }
    },
    boxOfText(selector) {
      const range = new Range()
      range.selectNode(wordsOf(widest(selector)))
      const { x, y, width, height } = range.getClientRects()[0]
      return { x, y, width: Math.max(width, 1), height }
    },
    erase(selector, what, name) { this.restore = erasers[what](widest(selector), name) },

    // Both give WCAG's ratio, and pass over the three most extreme pixels so that a speck doesn't count.
    async contrastWithin(picture) {
      const pixels = (await luminancesOf(picture)).sort((a, b) => a - b)
      return ratio(pixels.at(3), pixels.at(-4))
    },
    async contrastBetween(...pictures) {
      const [before, after] = await Promise.all(pictures.map(luminancesOf))
      return before.map((it, i) => ratio(it, after[i])).filter(it => it > 1).sort((a, b) => b - a)[3] ?? 1
    },
  }
}

export const callInk = (page, method, ...args) => page.run((method, args) => ink[method](...args), method, args)

// A part is a selector, and then "text", "shape", or "class" and its name. Text is compared with
// what's behind it, and anything else with the page as it would be without it.
export async function contrastOf(page, [selector, what, name]) {
  const clip = { ...await callInk(page, what === "text" ? "boxOfText" : "boxOf", selector), scale: 1 }
  const picture = async () => (await page.send("Page.captureScreenshot", { clip, optimizeForSpeed: true })).data
  const before = await picture()
  if (what === "text") return callInk(page, "contrastWithin", before)
  await callInk(page, "erase", selector, what, name)
  const after = await picture()
  await callInk(page, "restore")
  return callInk(page, "contrastBetween", before, after)
}
