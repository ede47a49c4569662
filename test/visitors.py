#!/usr/bin/env -S python3 -B
"""All across a full lobby, a press would go to the visitor who is drawn there."""
from support.browser import open_browser, report

# Who is drawn at a point is worked out from the shapes, and those later in line stand in front. The
# browser takes a press to cover a whole pixel, so one that two visitors share may go to either.
MISSES = """(() => {
  const visitors = [...document.querySelectorAll('.visitor')]
  const shapes = visitors.flatMap((visitor, place) => [...visitor.querySelectorAll('path, circle, rect')].map(shape => {
    const style = getComputedStyle(shape)
    return { place, shape, box: shape.getBoundingClientRect(), inward: shape.getScreenCTM().inverse(),
      isFilled: style.fill != 'none', isStroked: style.stroke != 'none' }
  })).reverse()
  const drawnAt = (x, y) => shapes.find(({ shape, box, inward, isFilled, isStroked }) => {
    if (x < box.left - 4 || x > box.right + 4 || y < box.top - 4 || y > box.bottom + 4) return false
    const point = new DOMPoint(x, y).matrixTransform(inward)
    return isFilled && shape.isPointInFill(point) || isStroked && shape.isPointInStroke(point)
  })?.place
  const line = document.querySelector('.line').getBoundingClientRect(), misses = [], seen = new Set()
  for (let x = Math.floor(line.left) - 6; x < line.right; x++) {
    for (let y = Math.ceil(line.top); y < line.bottom; y += Math.ceil(line.height / 30)) {
      const drawn = drawnAt(x, y)
      if (drawn === undefined) continue
      seen.add(drawn)
      const pressed = visitors.indexOf(document.elementFromPoint(x, y)?.closest('.visitor'))
      if (pressed != drawn && ![[1, 0], [0, 1], [1, 1]].some(([dx, dy]) => drawnAt(x + dx, y + dy) === pressed)) {
        misses.push(`(${x}, ${y}) shows visitor ${drawn + 1} and picks ${pressed + 1}`)
      }
    }
  }
  return seen.size == 10 ? misses : [`only ${seen.size} visitors were seen`]
})()"""


# Returns who was under the middle of a broad fingertip, and who was picked.
def touch(tab, x, y):
    under = tab.ask(f"document.elementFromPoint({x}, {y}).closest('.visitor').id")
    tab.call("Input.dispatchTouchEvent", type="touchStart", touchPoints=[dict(x=x, y=y, radiusX=12, radiusY=12)])
    tab.call("Input.dispatchTouchEvent", type="touchEnd", touchPoints=[])
    return under, tab.ask("document.querySelector('.visitor[aria-pressed=true]').id")


with open_browser() as tab:
    tab.open()
    tab.choose_week_without_clock()
    tab.send_wrong(7)
    tab.activate(".visitor:nth-last-child(5)")
    faults = []
    for width, height in [(320, 568), (360, 640), (390, 844), (480, 480), (560, 290), (699, 340), (700, 1080), (1280, 800)]:
        tab.resize(width, height)
        if misses := tab.ask(MISSES):
            faults.append(f"{width} by {height}: {len(misses)} points, such as {misses[0]}")

    # A browser moves a finger's press to the button that it thinks was meant, so these are real.
    tab.resize(320, 568)
    for x in range(10, 284, 2):
        under, picked = touch(tab, x, 525)
        if picked != under:
            faults.append(f"a finger at ({x}, 525) is on {under} and picks {picked}")

report(faults)
