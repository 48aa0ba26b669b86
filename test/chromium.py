"""Drives the built site in Chromium, for the scripts in this folder."""
import functools
import http.server
import json
import os
import shutil
import signal
import subprocess
import sys
import tempfile
import threading

# Every run sows the same seeds.
SAME_LUCK = """{
  let seed = 1
  Math.random = () => (seed = seed * 48271 % 2147483647) / 2147483647
  crypto.getRandomValues = numbers => {
    const bytes = new Uint8Array(numbers.buffer, numbers.byteOffset, numbers.byteLength)
    bytes.set(bytes.map(() => 256 * Math.random()))
    return numbers
  }
}"""

IN_PAGE = """
const all = (selector, within = document) => [...within.querySelectorAll(selector)]

async function settle() {
  for (const _ of [1, 2]) await new Promise(requestAnimationFrame)
  for (const animation of document.getAnimations()) animation.finish()
}

async function press(label) {
  all("button").find(it => (it.ariaLabel ?? it.textContent).startsWith(label)).click()
  await settle()
}
"""


class Browser:
    """One tab of a headless Chromium, which is spoken to through a pair of pipes."""

    def __init__(self, profile):
        names = [os.environ.get("CHROME"), os.environ.get("CHROME_PATH"), "chromium",
                 "chromium-browser", "google-chrome", "chrome-headless-shell"]
        program = next(filter(None, (shutil.which(name) for name in names if name)), None)
        if program is None:
            sys.exit("This needs Chromium, on PATH or in CHROME_PATH.")

        # Chromium listens on descriptor 3 and answers on 4. Its sandbox won't start as root, and
        # it only ever opens this site.
        self.process = subprocess.Popen(
            ["sh", "-c", 'exec "$@" 3<&0 4>&1 </dev/null >/dev/null 2>&1', "sh", program,
             "--headless", "--no-sandbox", "--remote-debugging-pipe", "--force-color-profile=srgb",
             "--disable-background-networking", "--disable-dev-shm-usage",
             f"--user-data-dir={profile}"],
            stdin=subprocess.PIPE, stdout=subprocess.PIPE)
        self.unread = b""
        self.session = {}
        tab = self.call("Target.createTarget", url="about:blank")
        self.session = self.call("Target.attachToTarget", flatten=True, **tab)
        self.call("Page.enable")
        self.call("Page.addScriptToEvaluateOnNewDocument", source=SAME_LUCK)

    def call(self, method, **params):
        request = {"id": 1, "method": method, "params": params, **self.session}
        self.process.stdin.write(json.dumps(request).encode() + b"\0")
        self.process.stdin.flush()
        while True:
            while b"\0" not in self.unread:
                self.unread += self.process.stdout.read1() or sys.exit("Chromium has stopped.")
            message, self.unread = self.unread.split(b"\0", 1)
            reply = json.loads(message)
            if "error" in reply:
                sys.exit(f"{method} failed: {reply['error']}")
            if "id" in reply:
                return reply["result"]

    def run(self, code):
        reply = self.call("Runtime.evaluate", expression=code, awaitPromise=True, returnByValue=True)
        if "exceptionDetails" in reply:
            sys.exit(f"{code[:60]} failed: {reply['result'].get('description')}")
        return reply["result"].get("value")

    def resize(self, width, height, magnified=1):
        self.call("Emulation.setDeviceMetricsOverride",
                  width=width, height=height, deviceScaleFactor=magnified, mobile=False)

    def open(self, address):
        self.call("Page.navigate", url=address)
        while not self.run("new Promise(requestAnimationFrame).then(() => !!document.querySelector('.bloom'))"):
            pass
        self.run(IN_PAGE)

    def press(self, *labels):
        for label in labels:
            self.run(f"press({label!r})")

    def close(self):
        # Chromium quits when its pipe is closed.
        self.process.stdin.close()
        try:
            self.process.wait(20)
        except subprocess.TimeoutExpired:
            self.process.kill()


class QuietFiles(http.server.SimpleHTTPRequestHandler):
    def log_message(self, *_):
        pass


def check(faults_in):
    """Calls `faults_in` with a browser and the site's address, and fails if it returns any."""
    signal.signal(signal.SIGALRM, lambda *_: sys.exit("The page didn't answer in ten minutes."))
    signal.alarm(600)
    files = functools.partial(QuietFiles, directory=os.environ["SITE"])
    server = http.server.ThreadingHTTPServer(("127.0.0.1", 0), files)
    threading.Thread(target=server.serve_forever, daemon=True).start()
    with tempfile.TemporaryDirectory(ignore_cleanup_errors=True) as profile:
        browser = Browser(profile)
        try:
            faults = faults_in(browser, f"http://127.0.0.1:{server.server_port}/")
        finally:
            browser.close()

    if faults:
        sys.exit("\n".join(faults))
