"""Drives the built site in Chromium, for what a page test can't do, such as a finger of some width."""
import contextlib
import fcntl
import functools
import http.server
import json
import os
import shutil
import subprocess
import sys
import tempfile
import threading

# A pointer is the width of a finger in pixels, or this.
MOUSE = None

# The ewes and lambs of "A quiet start", by their ids.
BESS, ISLA, DILYS, NELL, OLIVE, PEGGY = range(6)
IVY, GUS, JET, BUD, RUE, NIB, OAT, KIT, BEAN, BO = range(10)

QUIET_START = {"single": ["quiet", 2]}


def pen(minute, ewe, number=0):
    return {"minute": minute, "chore": {"pen": [ewe, number]}}


def carry(minute, lamb, place):
    return {"minute": minute, "chore": {"carry": [lamb, place]}}


class Page:
    def __init__(self, address, commands, replies):
        self.address, self.commands, self.replies = address, commands, replies
        self.last_id, self.session, self.events = 0, {}, []
        target = self.call("Target.createTarget", url="about:blank")
        self.session = self.call("Target.attachToTarget", flatten=True, **target)
        self.call("Page.enable")
        still = [{"name": "prefers-reduced-motion", "value": "reduce"}]
        self.call("Emulation.setEmulatedMedia", features=still)
        self.load()

    def receive(self):
        message = bytearray()
        while (byte := self.replies.read(1)) != b"\0":
            assert byte, "Chromium has gone"
            message += byte
        return json.loads(message)

    def call(self, method, **params):
        self.last_id += 1
        command = {"id": self.last_id, "method": method, "params": params, **self.session}
        self.commands.write(json.dumps(command).encode() + b"\0")
        self.commands.flush()
        while (reply := self.receive()).get("id") != self.last_id:
            self.events.append(reply.get("method"))
        assert "error" not in reply, (method, reply)
        return reply["result"]

    def run(self, function, *arguments):
        """Calls a JavaScript function in the page."""
        expression = f"({function})(...{json.dumps(arguments)})"
        reply = self.call("Runtime.evaluate", expression=expression, awaitPromise=True, returnByValue=True)
        assert "exceptionDetails" not in reply, reply
        return reply["result"].get("value")

    def load(self):
        self.events.clear()
        self.call("Page.navigate", url=self.address)
        while "Page.loadEventFired" not in self.events:
            self.events.append(self.receive().get("method"))

    def wait_for(self, selector):
        self.run("""async selector => {
          for (let frames = 0; !document.querySelector(selector); frames++) {
            if (frames > 600) throw Error(`no ${selector} came`)
            await new Promise(requestAnimationFrame)
          }
        }""", selector)

    def next_frame(self):
        self.run("() => new Promise(requestAnimationFrame)")

    def open_night(self, window, deal, minute, moves):
        """Brings back a saved night, which is paused."""
        width, height = window
        self.call("Emulation.setDeviceMetricsOverride", width=width, height=height, deviceScaleFactor=1, mobile=False)
        self.call("Emulation.setTouchEmulationEnabled", enabled=width < 1000)
        journal = {"stet_version": 2, "deal": deal, "minute": minute, "moves": moves}
        self.run("text => sessionStorage.setItem('night', text)", json.dumps(journal))
        self.load()
        self.wait_for(".night #shed")
        self.next_frame()

    def moves(self):
        return self.run("() => JSON.parse(sessionStorage.getItem('night')).moves")

    def middle(self, label, part=""):
        return self.run("""selector => {
          const box = document.querySelector(selector).getBoundingClientRect()
          return [box.x + box.width / 2, box.y + box.height / 2]
        }""", f'#shed [aria-label="{label}"] {part}')

    def send(self, pointer, step, point):
        x, y = point
        if pointer is MOUSE:
            kind = {"down": "mousePressed", "move": "mouseMoved", "up": "mouseReleased"}[step]
            self.call("Input.dispatchMouseEvent", type=kind, x=x, y=y, button="left", clickCount=1)
        else:
            kind = {"down": "touchStart", "move": "touchMove", "up": "touchEnd", "cancel": "touchCancel"}[step]
            touch = {"x": x, "y": y, "radiusX": pointer / 2, "radiusY": pointer / 2}
            self.call("Input.dispatchTouchEvent", type=kind, touchPoints=[touch] if step in ("down", "move") else [])

    def tap(self, pointer, point):
        # A finger's click comes a little after it lifts.
        self.run("""() => {
          window.clicked = new Promise((resolve, reject) => {
            addEventListener('click', () => resolve(), { capture: true, once: true })
            setTimeout(reject, 10000, Error('no click came'))
          })
        }""")
        self.send(pointer, "down", point)
        self.send(pointer, "up", point)
        self.run("() => clicked")
        self.next_frame()

    def drag(self, pointer, start, end):
        self.send(pointer, "down", start)
        self.send(pointer, "move", end)
        self.send(pointer, "up", end)
        self.next_frame()


class QuietHandler(http.server.SimpleHTTPRequestHandler):
    def log_message(self, *_):
        pass


@contextlib.contextmanager
def open_page():
    browser = os.environ.get("CHROME") or os.environ.get("CHROME_PATH") or shutil.which("chromium")
    assert browser, "this test needs Chromium, on PATH or in CHROME_PATH"
    handler = functools.partial(QuietHandler, directory=os.environ["SITE"])
    server = http.server.ThreadingHTTPServer(("127.0.0.1", 0), handler)
    threading.Thread(target=server.serve_forever, daemon=True).start()

    # Chromium reads commands from file 3, and replies on file 4.
    (its_input, commands), (replies, its_output) = os.pipe(), os.pipe()

    def connect():
        spares = [fcntl.fcntl(end, fcntl.F_DUPFD, 10) for end in (its_input, its_output)]
        for number, spare in enumerate(spares, 3):
            os.dup2(spare, number)

    with tempfile.TemporaryDirectory(ignore_cleanup_errors=True) as profile:
        flags = ["--headless", "--remote-debugging-pipe", f"--user-data-dir={profile}", "--disable-background-networking"]

        # Chromium won't start its own sandbox as root.
        if os.geteuid() == 0:
            flags.append("--no-sandbox")
        chromium = subprocess.Popen([browser, *flags], preexec_fn=connect, close_fds=False, stderr=subprocess.DEVNULL)
        os.close(its_input)
        os.close(its_output)
        try:
            yield Page(f"http://127.0.0.1:{server.server_port}/", open(commands, "wb"), open(replies, "rb"))
        finally:
            chromium.terminate()
            chromium.wait()


def finish(faults):
    for fault in faults:
        print(fault)
    sys.exit(1 if faults else 0)
