"""Drives the built site in Chromium, for the scripts in this folder."""
import functools
import http.server
import json
import os
import shutil
import subprocess
import tempfile
import threading
import time
import unittest

DIALS = ["Height", "Reach", "Swing", "Tilt", "Spin"]

HELPERS = """
window.settle = () => new Promise(done => setTimeout(done));
window.control = label => [...document.querySelectorAll("button, input")].find(
  it => (it.ariaLabel ?? (it.querySelector(".title") ?? it).textContent) == label);

window.box = selector => document.querySelector(selector).getBoundingClientRect();
window.overlap = (a, b) => a.left < b.right && b.left < a.right && a.top < b.bottom && b.top < a.bottom;
"""


class QuietFiles(http.server.SimpleHTTPRequestHandler):
    def log_message(self, *_):
        pass


class BrowserTest(unittest.TestCase):
    """Gives each test a fresh browser, which it drives by the DevTools protocol."""

    # This runs before the page's own script.
    probe = ""

    def setUp(self):
        files = functools.partial(QuietFiles, directory=os.environ["SITE"])
        server = http.server.ThreadingHTTPServer(("127.0.0.1", 0), files)
        threading.Thread(target=server.serve_forever, daemon=True).start()
        self.addCleanup(server.server_close)
        self.addCleanup(server.shutdown)
        self.address = f"http://127.0.0.1:{server.server_port}/"
        self.start_chromium()
        self.send("Page.enable")
        self.resize(640, 400)
        self.send("Page.addScriptToEvaluateOnNewDocument", source=HELPERS + self.probe)
        self.load()

    def start_chromium(self):
        names = [os.environ.get("CHROME"), os.environ.get("CHROME_PATH"), "chromium", "google-chrome"]
        program = next(filter(shutil.which, filter(None, names)))
        profile = tempfile.mkdtemp()
        self.addCleanup(shutil.rmtree, profile, ignore_errors=True)

        # Chromium reads commands from descriptor 3 and answers on 4. It quits when they're closed.
        self.chromium = subprocess.Popen(
            ["sh", "-c", 'exec "$@" 3<&0 4>&1 >/dev/null 2>&1', "sh", program, "--headless",
             "--no-sandbox", "--mute-audio", "--remote-debugging-pipe",
             f"--user-data-dir={profile}"],
            stdin=subprocess.PIPE, stdout=subprocess.PIPE)
        self.addCleanup(self.chromium.communicate)
        self.session, self.unread = {}, b""
        target = self.send("Target.createTarget", url="about:blank")
        self.session = self.send("Target.attachToTarget", flatten=True, **target)

    def send(self, method, **params):
        command = {"id": 1, "method": method, "params": params, **self.session}
        self.chromium.stdin.write(json.dumps(command).encode() + b"\0")
        self.chromium.stdin.flush()
        while "id" not in (reply := self.receive()):
            pass
        self.assertNotIn("error", reply)
        return reply["result"]

    def receive(self):
        while b"\0" not in self.unread:
            more = self.chromium.stdout.read1()
            self.assertTrue(more, "Chromium has quit")
            self.unread += more
        message, self.unread = self.unread.split(b"\0", 1)
        return json.loads(message)

    def js(self, code):
        reply = self.send(
            "Runtime.evaluate", expression=code, awaitPromise=True, returnByValue=True, userGesture=True)
        self.assertNotIn("exceptionDetails", reply)
        return reply["result"].get("value")

    def wait_until(self, condition):
        deadline = time.monotonic() + 60
        while not self.js(condition):
            self.assertLess(time.monotonic(), deadline, condition)
            time.sleep(0.05)

    def load(self):
        self.send("Page.navigate", url=self.address)
        self.wait_until("!!document.querySelector('.room')")

    def resize(self, width, height, is_phone=False):
        self.send("Emulation.setTouchEmulationEnabled", enabled=is_phone)
        self.send("Emulation.setDeviceMetricsOverride",
                  width=width, height=height, deviceScaleFactor=1, mobile=is_phone)

    def click(self, label):
        self.js(f"control({json.dumps(label)}).click(); settle()")

    def set_dial(self, label, value):
        dial = f"control({json.dumps(label)})"
        self.js(f"{dial}.value = {value}; {dial}.dispatchEvent(new Event('input', {{bubbles: true}}))")

    def dials(self):
        return [int(self.js(f"control('{label}').value")) for label in DIALS]

    def choose(self, title):
        self.click("Album")
        self.click(title)

    def texts(self, selector):
        return self.js(f"[...document.querySelectorAll({json.dumps(selector)})].map(it => it.textContent)")
