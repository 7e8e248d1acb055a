// Finds the buttons and fields that a person couldn't reach, or couldn't see all of.

// This runs in the page. It returns a sentence for each fault.
export function findFaults(selector = "button, input, textarea") {
  const nameOf = control => control.ariaLabel ?? control.textContent

  function isInSight(control) {
    const { left, right, top, bottom } = control.getBoundingClientRect()
    if (left < -0.5 || top < -0.5 || right > innerWidth + 0.5 || bottom > innerHeight + 0.5) return false

    // A picked card is tilted, and every corner is round.
    const [x, y, inset] = [(left + right) / 2, (top + bottom) / 2, control.checked ? 6 : 2]
    const points = [[x, y], [left + inset, y], [right - inset, y], [x, top + inset], [x, bottom - inset]]
    return points.every(point => control.contains(document.elementFromPoint(...point)))
  }

  // Only scrolling up and down is allowed.
  function canBeReached(control) {
    return ["center", "start", "end"].some(block => {
      control.scrollIntoView({ block, behavior: "instant" })
      for (let box = control.parentElement; box; box = box.parentElement) box.scrollLeft = 0
      return isInSight(control)
    })
  }

  function showsPlaceholder(field) {
    const style = getComputedStyle(field)
    const pen = new OffscreenCanvas(1, 1).getContext("2d")
    pen.font = `${style.fontWeight} ${style.fontSize} ${style.fontFamily}`
    const room = field.clientWidth - parseFloat(style.paddingLeft) - parseFloat(style.paddingRight)
    return pen.measureText(field.placeholder).width <= room
  }

  function isWhole(control) {
    if (control.placeholder) return showsPlaceholder(control)
    const face = control.closest(".order-card") ?? control
    return face.scrollWidth <= face.clientWidth + 1
  }

  // An open dialog puts all but itself and the toasts out of reach.
  const dialog = [...document.querySelectorAll("dialog[open]")].at(-1)
  const controls = [...document.querySelectorAll(selector)].filter(
    control => control.checkVisibility() && (!dialog || dialog.contains(control) || control.closest(".toast")),
  )
  if (controls.length == 0) return [`nothing matches ${selector}`]

  return controls.flatMap(control => [
    ...(canBeReached(control) ? [] : [`"${nameOf(control)}" is out of reach`]),
    ...(isWhole(control) ? [] : [`"${nameOf(control)}" isn't whole`]),
  ])
}
