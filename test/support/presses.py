"""Presses whose own times differ from the times when the page gets them, as on a slow phone."""
import time

KEYS = {"enter": dict(key="Enter", code="Enter", windowsVirtualKeyCode=13, text="\r"),
        "space": dict(key=" ", code="Space", windowsVirtualKeyCode=32, text=" "),
        "escape": dict(key="Escape", code="Escape", windowsVirtualKeyCode=27)}


def sleep_until(moment):
    time.sleep(max(0, moment - time.time()))


def middle(tab, selector):
    return tab.ask(f"""(() => {{
      const element = document.querySelector({selector!r})
      element.scrollIntoView({{ block: 'nearest' }})
      const box = element.getBoundingClientRect()
      return {{ x: box.x + box.width / 2, y: box.y + box.height / 2 }}
    }})()""")


# Each of these says that it happened at `at`. One that counts as it's let go went down a little earlier.
def press_key(tab, key, at):
    fields = KEYS.get(key) or dict(key=key, text=key)
    tab.call("Input.dispatchKeyEvent", type="keyDown", timestamp=at - 0.15 * (key == "space"), **fields)
    tab.call("Input.dispatchKeyEvent", type="keyUp", timestamp=at, **fields)


def click(tab, point, at, start=None):
    for kind, where, when in [("mousePressed", start or point, at - 0.15), ("mouseMoved", point, at - 0.1),
                              ("mouseReleased", point, at)]:
        tab.call("Input.dispatchMouseEvent", type=kind, button="left", clickCount=1, timestamp=when, **where)


def tap(tab, point, at):
    tab.call("Input.dispatchTouchEvent", type="touchStart", touchPoints=[point], timestamp=at - 0.15)
    tab.call("Input.dispatchTouchEvent", type="touchEnd", touchPoints=[], timestamp=at)


def send_by(tab, way, floor, at):
    button = f"#floor-{floor}"
    if way == "digit":
        press_key(tab, str(floor), at)
    elif way in KEYS:
        tab.ask(f"document.querySelector({button!r}).focus()")
        press_key(tab, way, at)
    elif way == "tap":
        tap(tab, middle(tab, button), at)
    else:
        click(tab, middle(tab, button), at, start=middle(tab, ".paper") if way == "drop" else None)


def tallies(tab):
    """The numbers of visitors directed and of floors, once the page has got to every press."""
    tab.ask("new Promise(done => requestAnimationFrame(() => requestAnimationFrame(done)))")
    return tab.ask("[...document.querySelectorAll('.tallies dd')].slice(0, 2).map(it => +it.textContent)")
