"""Says what's wrong with the page as it's laid out now."""
import json, time

FAULTS = """(() => {
  const faults = [], all = (selector, within = document) => [...within.querySelectorAll(selector)]
  const box = element => element.getBoundingClientRect()

  // The page and a box in it each scroll by whole pixels.
  const isInside = (inner, outer) => inner.left >= outer.left - 1 && inner.right <= outer.right + 1
    && inner.top >= outer.top - 2 && inner.bottom <= outer.bottom + 2
  const framesOf = element => element.matches('body, dialog') ? [] : [element.parentElement, ...framesOf(element.parentElement)]
    .filter(frame => getComputedStyle(frame).overflowY != 'visible')

  // A script can scroll a box sideways where a person can't.
  const scrollTo = element => {
    element.scrollIntoView({ block: 'end', inline: 'nearest' })
    for (const frame of [...framesOf(element), document.documentElement]) frame.scrollLeft = 0
  }
  const isInView = (element, area = box(element)) => isInside(area, new DOMRect(0, 0, innerWidth, innerHeight))
    && framesOf(element).every(frame => isInside(area, box(frame)))

  const dialog = document.querySelector('dialog.confirm') ?? document.querySelector('dialog')
  for (const control of all('button, label, summary', dialog ?? document).filter(it => it.checkVisibility())) {
    scrollTo(control)
    const { x, y, width, height } = box(control)
    if (!isInView(control) || !control.contains(document.elementFromPoint(x + width / 2, y + height / 2))) {
      faults.push(`"${control.ariaLabel ?? control.textContent}" can't be reached`)
    }
  }

  for (const memo of dialog ? [] : all('.memo')) {
    const tray = memo.closest('.tray'), notice = tray.querySelector('.notice')
    tray.scrollTop = tray.scrollHeight
    scrollTo(tray)
    const top = Math.max(box(tray).top, box(memo).top, notice ? box(notice).bottom : 0, 0)
    const end = box(memo.lastElementChild), line = parseFloat(getComputedStyle(memo).lineHeight)
    if (end.bottom - top < 3 * line && top > box(memo).top) faults.push('the memorandum shows under three lines')
    if (!isInView(memo, new DOMRect(end.x, end.bottom - line, end.width, line)) || tray.scrollWidth > tray.clientWidth) {
      faults.push("the memorandum can't be read to its end")
    }
  }

  for (const paper of dialog ? [] : all('.paper')) {
    scrollTo(paper)
    if (!isInView(paper) || !isInside(box(paper), box(paper.closest('.desk')))) faults.push('the form is off the desk')

    // A slanted paper's box is larger than the paper.
    paper.style.rotate = 'none'
    for (const words of all('h2, dt, dd', paper).filter(it => it.checkVisibility())) {
      const range = document.createRange()
      range.selectNodeContents(words)
      if (!isInside(box(range), box(paper))) faults.push(`"${words.textContent}" is off the form`)
      if (words.matches('dt') && box(range).right > box(words).right) faults.push(`"${words.textContent}" runs into its answer`)
    }
    paper.style.rotate = ''
  }

  for (const element of all('html, header, .report, .review, .review button, dialog')) {
    if (element.scrollWidth > element.clientWidth) faults.push(`${element.className || element.localName} is too narrow`)
  }
  return faults
})()"""


def faults_with(tab, font, width, height):
    tab.call("Page.setFontSizes", fontSizes={"standard": font})
    tab.resize(width, height)
    return [f"{font} px at {width} by {height}: {fault}" for fault in tab.ask(FAULTS)]


def hand_in_longest_form(tab):
    """Reopens the saved week with the longest words on the form at the desk."""
    week = json.loads(tab.ask("localStorage.getItem('week')"))
    week["game"]["lobby"][0]["form"] = {"color": "yellow", "stamp": "approved", "subject": "umbrellas"}
    tab.open(json.dumps(week))
    tab.activate(".tea-break .primary")
    time.sleep(0.35)


def work_day(tab, visitors):
    tab.send_right(visitors)
    time.sleep(1.1)
    tab.activate(".report button")
