"""Drives the built page in Chromium, for what a page test can't do: ask about every pixel, set the
browser's default font, or hand the page a press later than it was made."""
import contextlib, functools, http.server, json, os, select, shutil, subprocess, sys, tempfile, threading, time

# Reads down the directory for the first sign that fits the form on the desk, as player.tests does.
RIGHT_FLOOR = """(() => {
  const kinds = [['blue', 'pink', 'yellow', 'green'], ['urgent', 'approved', 'void', 'secret'],
    ['geese', 'hats', 'cheese', 'ghosts', 'umbrellas', 'the moon']]
  const words = selector => [...document.querySelectorAll(selector)].map(it => it.textContent.toLowerCase())
  const form = words('.paper dd'), signs = words('.sign')
  return signs.length - signs.findIndex(sign => kinds.every(kind => {
    const named = kind.filter(word => sign.includes(word))
    return named.length == 0 || named.some(word => form.includes(word))
  }))
})()"""

# Every run has the same luck, so that a failure repeats.
LOADED_DICE = """{
  let state = 1
  crypto.getRandomValues = numbers => {
    new Uint8Array(numbers.buffer, numbers.byteOffset, numbers.byteLength)
      .forEach((_, at, bytes) => bytes[at] = (state = state * 48271 % 2147483647) >> 8)
    return numbers
  }
}"""


class Site(http.server.SimpleHTTPRequestHandler):
    def log_message(self, *_):
        pass


class Tab:
    def __init__(self, orders, replies, address):
        self.orders, self.replies, self.address = orders, replies, address
        self.unread, self.calls, self.session = b"", 0, {}
        target = self.call("Target.createTarget", url="about:blank")["targetId"]
        self.session = self.call("Target.attachToTarget", targetId=target, flatten=True)
        self.call("Page.enable")
        self.call("Page.addScriptToEvaluateOnNewDocument", source=LOADED_DICE)
        self.call("Emulation.setFocusEmulationEnabled", enabled=True)
        self.call("Emulation.setEmulatedMedia", features=[{"name": "prefers-reduced-motion", "value": "reduce"}])
        self.resize(1280, 800)

    def call(self, method, **params):
        self.calls += 1
        self.orders.write(json.dumps({"id": self.calls, "method": method, "params": params, **self.session}).encode() + b"\0")
        self.orders.flush()
        while True:
            while b"\0" not in self.unread:
                if not select.select([self.replies], [], [], 30)[0]:
                    raise TimeoutError(f"Chromium never answered {method}")
                self.unread += os.read(self.replies.fileno(), 1 << 16) or sys.exit("Chromium has gone")
            text, self.unread = self.unread.split(b"\0", 1)
            reply = json.loads(text)
            if reply.get("id") == self.calls:
                assert "error" not in reply, (method, reply)
                return reply["result"]

    def ask(self, script):
        answer = self.call("Runtime.evaluate", expression=script, returnByValue=True, awaitPromise=True)
        assert "exceptionDetails" not in answer, answer
        return answer["result"].get("value")

    def wait_for(self, selector):
        deadline = time.time() + 30
        while not self.ask(f"document.querySelector({selector!r}) != null"):
            assert time.time() < deadline, f"{selector} never came"
            time.sleep(0.02)

    def open(self, saved_week=None):
        """Opens a new page, with only this in its storage."""
        self.call("Page.navigate", url=self.address + "/licenses.txt")
        self.wait_for("body > pre")
        self.ask("localStorage.clear()")
        if saved_week is not None:
            self.ask(f"localStorage.setItem('week', {json.dumps(saved_week)})")
        self.call("Page.navigate", url=self.address)
        self.wait_for("main")

    def resize(self, width, height):
        self.call("Emulation.setDeviceMetricsOverride", width=width, height=height, deviceScaleFactor=1, mobile=False)

    def activate(self, selector):
        self.ask(f"document.querySelector({selector!r}).click()")

    def choose_week_without_clock(self):
        for choice in ["first", "last"]:
            self.activate(f".choices label:{choice}-child input")

    def right_floor(self):
        return self.ask(RIGHT_FLOOR)

    def wrong_floor(self):
        return 2 if self.right_floor() == 1 else 1

    def send_right(self, visitors=1):
        for _ in range(visitors):
            self.activate(f"#floor-{self.right_floor()}")

    def send_wrong(self, visitors=1):
        for _ in range(visitors):
            self.activate(f"#floor-{self.wrong_floor()}")
            time.sleep(0.35)


@contextlib.contextmanager
def open_browser():
    chromium = os.environ.get("CHROME") or os.environ.get("CHROME_PATH") or next(
        filter(None, map(shutil.which, ["chromium", "chromium-browser", "google-chrome"])), None)
    assert chromium, "these scripts need Chromium"
    server = http.server.ThreadingHTTPServer(("127.0.0.1", 0), functools.partial(Site, directory=os.environ["SITE"]))
    threading.Thread(target=server.serve_forever, daemon=True).start()
    with tempfile.TemporaryDirectory(ignore_cleanup_errors=True) as profile:
        flags = ["--headless", "--remote-debugging-pipe", "--mute-audio", "--disable-background-networking",
                 f"--user-data-dir={profile}"]
        if os.getuid() == 0:
            flags.append("--no-sandbox")  # Chromium won't start as root with one.

        # It takes orders on descriptor 3, replies on 4, and quits when they close.
        process = subprocess.Popen(["sh", "-c", 'exec "$@" 3<&0 4>&1 >/dev/null 2>&1', "sh", chromium, *flags],
                                   stdin=subprocess.PIPE, stdout=subprocess.PIPE)
        try:
            yield Tab(process.stdin, process.stdout, f"http://127.0.0.1:{server.server_port}")
            return
        except TimeoutError:
            if "--again" in sys.argv:
                raise
        finally:
            process.stdin.close()
            process.wait(30)

    # Chromium locks up about once in ten thousand quick resizes, so that alone gets a second try.
    print("Chromium stopped answering, so this starts again", flush=True)
    os.execv(sys.executable, [sys.executable, "-B", sys.argv[0], "--again"])


def report(faults):
    """Ends the script, which fails if there are any."""
    for fault in faults[:40]:
        print(fault)
    sys.exit(f"{len(faults)} faults" if faults else 0)
