// Lists what's wrong with the labels on the page, or in its dialog if one is open.
(() => {
  const faults = []
  const root = document.querySelector("dialog[open]") ?? document.body
  const controls = "button, label, summary"

  // A label is the lines of one piece of text. Their boxes are taller than the letters.
  const linesOf = text => {
    const range = new Range()
    range.selectNode(text)
    return [...range.getClientRects()].filter(box => box.width > 0).map(box => ({
      left: box.left, right: box.right, top: box.top + box.height / 5, bottom: box.bottom - box.height / 5,
    }))
  }

  const labels = []
  for (const walker = document.createTreeWalker(root, NodeFilter.SHOW_TEXT); walker.nextNode();) {
    const text = walker.currentNode, element = text.parentElement
    if (text.data.trim() && element.checkVisibility() && !element.closest(".sr-only")) {
      labels.push({text, element, name: `"${text.data.slice(0, 30)}"`, lines: linesOf(text)})
    }
  }

  for (const box of [document.documentElement, ...document.querySelectorAll(".panel, dialog")]) {
    if (box.scrollWidth > box.clientWidth) faults.push(`${box.className || box.tagName} scrolls sideways`)
  }

  for (const {element, name, lines} of labels) {
    for (let around = element; around; around = around.parentElement) {
      const {left, right, width} = around.getBoundingClientRect()
      if (width > 0 && lines.some(line => line.left < left - 1 || line.right > right + 1)) {
        faults.push(`${name} sticks out of ${around.className || around.tagName}`)
        break
      }
    }
  }

  // What sticks to an edge has a background, and the rest is meant to scroll away beneath it.
  const layerOf = element => element && (getComputedStyle(element).position == "sticky" ? element : layerOf(element.parentElement))
  const overlap = (a, b) =>
    a.left < b.right - 1 && b.left < a.right - 1 && a.top < b.bottom - 1 && b.top < a.bottom - 1
  for (const [i, one] of labels.entries()) {
    for (const other of labels.slice(0, i)) {
      if (one.lines.some(a => other.lines.some(b => overlap(a, b))) && layerOf(one.element) == layerOf(other.element)) {
        faults.push(`${one.name} overlaps ${other.name}`)
      }
    }
  }

  // A button that's laid over the pool hides what's under it with more than its letters.
  const confirm = root.querySelector(".confirm")
  for (const {element, name, lines} of confirm ? labels : []) {
    if (element != confirm && lines.some(line => overlap(line, confirm.getBoundingClientRect()))) {
      faults.push(`${name} is under Lay stone`)
    }
  }

  // The top and bottom rows of sites have their numbers on the canvas. art/layout.stet places them.
  const canvas = pool.getBoundingClientRect(), scale = Math.min(canvas.width / 1050, canvas.height / 1080)
  const numbers = [-369, 369].flatMap(down => [-213, -71, 71, 213].map(across => {
    const x = canvas.x + canvas.width / 2 + across * scale, y = canvas.y + canvas.height / 2 + down * scale
    return {left: x - 10, right: x + 10, top: y - 6, bottom: y + 6}
  }))
  for (const cover of root.querySelectorAll(".alarm:only-child, .unread, .ahead #shown-tide, .confirm")) {
    if (numbers.some(number => overlap(number, cover.getBoundingClientRect()))) {
      faults.push(`"${cover.textContent}" covers a site's number`)
    }
  }

  for (const {text, element, name} of labels) {
    const control = element.closest(controls)
    if (!control) continue
    element.scrollIntoView({block: "center"})
    for (const {left, right, top, bottom} of linesOf(text)) {
      const hits = [left + 2, (left + right) / 2, right - 2].map(x => document.elementFromPoint(x, (top + bottom) / 2))
      if (hits.some(hit => hit?.closest(controls) != control)) faults.push(`a click on ${name} misses`)
    }
  }

  return [...new Set(faults)]
})()
