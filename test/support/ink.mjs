// Measures how plainly a part of the page shows, by pictures taken with it and without it.

// This runs in the page, and defines `ink`.
export function addInk() {
  const requestFrame = requestAnimationFrame
  let heldFrames
  window.requestAnimationFrame = draw => requestFrame(time => heldFrames ? heldFrames.push(draw) : draw(time))

  async function luminancesOf(png) {
    const picture = await createImageBitmap(new Blob([Uint8Array.from(atob(png), it => it.charCodeAt(0))]))
    const pen = new OffscreenCanvas(picture.width, picture.height).getContext("2d")
    pen.drawImage(picture, 0, 0)
    const { data } = pen.getImageData(0, 0, picture.width, picture.height)
    const light = at => (data[at] / 255) ** 2.2
    return Array.from({ length: data.length / 4 }, (_, i) => 0.2126 * light(4 * i) + 0.7152 * light(4 * i + 1) + 0.0722 * light(4 * i + 2))
  }

  // Each of these takes something away from an element, and returns a function that puts it back.
  const erasers = {
    shape(element) {
      const parts = [element, ...element.children]
      for (const part of parts) part.style.visibility = part === element ? "hidden" : "visible"
      return () => parts.forEach(part => part.style.visibility = "")
    },
    text(element) {
      const words = [...element.childNodes].filter(node => node.nodeType === Node.TEXT_NODE)
      const covers = words.map(node => {
        const cover = document.createElementNS(element.namespaceURI, "tspan")
        cover.style.visibility = "hidden"
        node.replaceWith(cover)
        cover.append(node)
        return cover
      })
      return () => covers.forEach(cover => cover.replaceWith(cover.firstChild))
    },
    class(element, name) {
      element.classList.remove(name)
      return () => element.classList.add(name)
    },
  }

  window.ink = {
    // Stops the page's frames at the first that has all of these in it.
    async holdAt(selectors) {
      const deadline = performance.now() + 20_000
      while (!selectors.every(it => document.querySelector(it))) {
        if (performance.now() > deadline) throw Error(`the page never showed ${selectors}`)
        await new Promise(requestFrame)
      }
      heldFrames = []
      const still = new CSSStyleSheet()
      still.replaceSync("* { transition: none !important; animation: none !important }")
      document.adoptedStyleSheets = [...document.adoptedStyleSheets, still]
    },
    release() {
      heldFrames.forEach(draw => requestFrame(draw))
      heldFrames = undefined
    },
    boxOf(selector) {
      const { x, y, width, height } = document.querySelector(selector).getBoundingClientRect()
      return { x: Math.floor(x) - 4, y: Math.floor(y) - 4, width: Math.ceil(width) + 8, height: Math.ceil(height) + 8 }
    },
    erase(selector, what, name) { this.restore = erasers[what](document.querySelector(selector), name) },

    // This is WCAG's ratio, at the fourth most changed pixel, so that a speck doesn't count.
    async contrast(...pictures) {
      const [before, after] = await Promise.all(pictures.map(luminancesOf))
      const ratios = before.map((it, i) => (Math.max(it, after[i]) + 0.05) / (Math.min(it, after[i]) + 0.05))
      return ratios.filter(it => it > 1).sort((a, b) => b - a)[3] ?? 1
    },
  }
}

export async function callInk(send, method, ...args) {
  const expression = `ink.${method}(...${JSON.stringify(args)})`
  const { result, exceptionDetails } = await send("Runtime.evaluate", { expression, returnByValue: true, awaitPromise: true })
  if (exceptionDetails) throw Error(result.description)
  return result.value
}

// A part is a selector, and then "shape", "text", or "class" and its name.
export async function contrastOf(send, part) {
  const clip = { ...await callInk(send, "boxOf", part[0]), scale: 1 }
  const picture = async () => (await send("Page.captureScreenshot", { clip, optimizeForSpeed: true })).data
  const before = await picture()
  await callInk(send, "erase", ...part)
  const after = await picture()
  await callInk(send, "restore")
  return callInk(send, "contrast", before, after)
}
