"""Drives the built site in Chromium, for what a page test can't do to a browser or hear from it."""
import contextlib
import functools
import http.server
import json
import os
import shutil
import subprocess
import sys
import tempfile
import threading
import time

MOUSE_BUTTONS = {"left": 1, "right": 2, "middle": 4}

# After this, the page gets a frame only when playFrames gives it one.
TAKE_OVER_FRAMES = """
    waiting = []
    let now = performance.now()
    playFrames = async (count, rate) => {
        for (let frame = 0; frame < count; frame++) {
            now += 1000 / rate
            for (const draw of waiting.splice(0)) draw(now)
            await new Promise(resolve => setTimeout(resolve))
        }
    }
    requestAnimationFrame = draw => waiting.push(draw)
    undefined
"""


def skip(reason):
    with open(os.environ["SKIP_FILE"], "w") as file:
        file.write(reason)
    sys.exit(0)


def wait_until(what, condition, seconds=60):
    deadline = time.monotonic() + seconds
    while not condition():
        assert time.monotonic() < deadline, f"gave up waiting until {what}"
        time.sleep(0.1)


class Tab:
    def __init__(self, browser, site):
        self.browser, self.site, self.calls, self.session = browser, site, 0, {}
        self.fingers, self.mouse_buttons, self.mouse_at = {}, set(), {"x": 0, "y": 0}
        target = self.call("Target.createTarget", url="about:blank")
        self.session = self.call("Target.attachToTarget", **target, flatten=True)

    def call(self, method, **params):
        """Calls a method of the DevTools protocol, whose messages each end with a zero byte."""
        self.calls += 1
        request = {"id": self.calls, "method": method, "params": params, **self.session}
        self.browser.stdin.write(json.dumps(request).encode() + b"\0")
        self.browser.stdin.flush()
        while True:
            message = bytearray()
            while (byte := self.browser.stdout.read(1)) != b"\0":
                assert byte, "Chromium has stopped"
                message += byte
            reply = json.loads(message)
            if reply.get("id") == self.calls:
                assert "result" in reply, reply
                return reply["result"]

    def evaluate(self, javascript):
        answer = self.call("Runtime.evaluate",
                           expression=javascript, awaitPromise=True, returnByValue=True)
        assert "exceptionDetails" not in answer, answer
        return answer["result"].get("value")

    def wait_for(self, javascript):
        wait_until(javascript, lambda: self.evaluate(f"Boolean({javascript})"))

    def add_touch_screen(self):
        self.call("Emulation.setTouchEmulationEnabled", enabled=True, maxTouchPoints=5)

    def visit(self, address, width, height):
        self.call("Emulation.setDeviceMetricsOverride",
                  width=width, height=height, deviceScaleFactor=1, mobile=False)
        self.call("Page.navigate", url=self.site + address)
        self.wait_for("document.querySelector('canvas[width]')")

    def take_over_frames(self):
        self.evaluate(TAKE_OVER_FRAMES)
        self.wait_for("waiting.length")

    def play_frames(self, count, rate=10):
        """A run's first frame only starts its clock."""
        self.evaluate(f"playFrames({count}, {rate})")

    def ticks_played(self):
        """The battery's bar is fine enough to show each of a quick sweep's 7,500 ticks."""
        percent = self.evaluate("parseFloat(document.querySelector('.battery .bar span').style.width)")
        return 7500 - round(75 * percent)

    def squares_swept(self):
        return self.evaluate("parseInt(document.querySelector('.total p span').textContent)")

    def key_down(self, key):
        self.call("Input.dispatchKeyEvent", type="keyDown", key=key, text=key)

    def key_up(self, key):
        self.call("Input.dispatchKeyEvent", type="keyUp", key=key)

    def press(self, key):
        self.key_down(key)
        self.key_up(key)

    def middle_of(self, selector, index=0):
        """Scrolls to the element if it has to."""
        return self.evaluate(f"""{{
            const element = document.querySelectorAll({selector!r})[{index}]
            element.scrollIntoView({{block: 'nearest'}})
            const {{x, y, width, height}} = element.getBoundingClientRect();
            ({{x: x + width / 2, y: y + height / 2}})
        }}""")

    def put_finger(self, finger, point):
        """Lands the finger, or slides it if it's down."""
        kind = "touchMove" if finger in self.fingers else "touchStart"
        self.fingers[finger] = {"id": finger, **point}
        self.call("Input.dispatchTouchEvent", type=kind, touchPoints=list(self.fingers.values()))

    def lift_finger(self, finger):
        self.call("Input.dispatchTouchEvent", type="touchEnd", touchPoints=[self.fingers.pop(finger)])

    def tap(self, selector):
        self.put_finger(1, self.middle_of(selector))
        self.lift_finger(1)
        self.wait_for_click()

    def wait_for_click(self):
        """A click comes a moment after its finger lifts, but ahead of any later key."""
        self.key_up("Shift")

    def move_mouse(self, point):
        self.mouse_at = point
        self.send_mouse("mouseMoved", button=min(self.mouse_buttons, default="none"))

    def mouse_down(self, button):
        self.mouse_buttons.add(button)
        self.send_mouse("mousePressed", button=button, clickCount=1)

    def mouse_up(self, button):
        self.mouse_buttons.remove(button)
        self.send_mouse("mouseReleased", button=button, clickCount=1)

    def send_mouse(self, kind, **details):
        buttons = sum(MOUSE_BUTTONS[button] for button in self.mouse_buttons)
        self.call("Input.dispatchMouseEvent", type=kind, buttons=buttons, **self.mouse_at, **details)


class QuietFiles(http.server.SimpleHTTPRequestHandler):
    def log_message(self, *_):
        pass


@contextlib.contextmanager
def open_tab(*flags):
    program = os.environ.get("CHROME_PATH") or shutil.which("chromium") or skip("no Chromium")
    files = functools.partial(QuietFiles, directory=os.environ["SITE"])
    server = http.server.ThreadingHTTPServer(("127.0.0.1", 0), files)
    threading.Thread(target=server.serve_forever, daemon=True).start()
    with tempfile.TemporaryDirectory(ignore_cleanup_errors=True) as profile:
        # Chromium talks on descriptors 3 and 4, and quits when they're closed.
        command = ["sh", "-c", 'exec "$@" 3<&0 4>&1 >/dev/null 2>&1', "sh", program,
                   "--headless", "--no-sandbox", "--disable-background-networking",
                   "--remote-debugging-pipe", f"--user-data-dir={profile}", *flags]
        with subprocess.Popen(command, stdin=subprocess.PIPE, stdout=subprocess.PIPE) as browser:
            yield Tab(browser, f"http://127.0.0.1:{server.server_port}")
