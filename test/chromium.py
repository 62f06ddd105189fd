"""Opens the built page in Chromium, for the scripts that check what Stet's page tests can't."""
import contextlib
import http.server
import json
import os
import shutil
import signal
import subprocess
import sys
import tempfile
import threading

HELPERS = """
const find = selector => document.querySelector(selector);
const drawn = () => new Promise(requestAnimationFrame);

async function until(condition) {
  while (!condition()) await drawn();
}

// Butterflies stop swaying once the last of them has landed.
const landed = () => until(() => !find(".pose:not([transform^='translate(0.0 0.0)'])"));

function slideTo(minute) {
  find("[type=range]").value = minute;
  find("[type=range]").dispatchEvent(new Event("input", { bubbles: true }));
  return drawn();
}

function press(key) {
  find("main").dispatchEvent(new KeyboardEvent("keydown", { key, bubbles: true }));
  return drawn();
}
"""


class Tab:
    """A tab that's driven by the DevTools protocol, over Chromium's descriptors 3 and 4."""

    def __init__(self, chromium, profile, address, env):
        self.address = address
        flags = ["--headless", "--remote-debugging-pipe", f"--user-data-dir={profile}"]
        flags += ["--disable-gpu", "--disable-background-networking", "--window-size=1440,1100"]
        flags += ["--force-prefers-reduced-motion"]  # The page starts paused, and replays finished.
        if os.geteuid() == 0:
            flags.append("--no-sandbox")  # Chromium has no sandbox for root.
        self.process = subprocess.Popen(
            ["sh", "-c", 'exec "$@" 3<&0 4>&1 >/dev/null 2>&1', "sh", chromium, *flags],
            stdin=subprocess.PIPE,
            stdout=subprocess.PIPE,
            env={**os.environ, **env},
        )
        self.session = {}
        target = self.call("Target.createTarget", url="about:blank")
        self.session = self.call("Target.attachToTarget", **target, flatten=True)

    def call(self, method, **params):
        request = {"id": 1, "method": method, "params": params, **self.session}
        self.process.stdin.write(json.dumps(request).encode() + b"\0")
        self.process.stdin.flush()
        while True:
            message = bytearray()
            while (byte := self.process.stdout.read(1)) != b"\0":
                message += byte or sys.exit("Chromium has gone")
            reply = json.loads(message)
            if "id" not in reply:
                continue
            if "error" in reply or "exceptionDetails" in reply["result"]:
                sys.exit(f"{method} {params} failed: {reply}")
            return reply["result"]

    def run(self, code):
        reply = self.call("Runtime.evaluate", expression=code, awaitPromise=True, returnByValue=True)
        return reply["result"].get("value")

    def visit(self):
        self.call("Page.navigate", url=self.address)
        self.run(HELPERS)
        self.run("until(() => find('.flier'))")

    def resize(self, width, height):
        size = dict(width=width, height=height, deviceScaleFactor=1, mobile=False)
        self.call("Emulation.setDeviceMetricsOverride", **size)
        self.run("drawn().then(drawn)")

    def close(self):
        self.process.stdin.close()
        self.process.wait()


def find_chromium():
    names = [os.environ.get("CHROME"), os.environ.get("CHROME_PATH")]
    names += ["chrome-headless-shell", "chromium", "chromium-browser", "google-chrome"]
    for name in filter(None, names):
        if shutil.which(name):
            return name
    sys.exit("this needs Chromium, on PATH or at CHROME_PATH")


class Site(http.server.SimpleHTTPRequestHandler):
    def __init__(self, *args):
        super().__init__(*args, directory=os.environ["SITE"])

    def log_message(self, *args):
        pass


@contextlib.contextmanager
def open_tab(**env):
    """Serves the site, and gives a blank tab. `env` is added to Chromium's environment."""
    signal.signal(signal.SIGALRM, lambda *_: sys.exit("timed out"))
    signal.alarm(300)
    server = http.server.ThreadingHTTPServer(("127.0.0.1", 0), Site)
    threading.Thread(target=server.serve_forever, daemon=True).start()
    with tempfile.TemporaryDirectory(ignore_cleanup_errors=True) as profile:
        tab = Tab(find_chromium(), profile, f"http://127.0.0.1:{server.server_port}/", env)
        try:
            yield tab
        finally:
            tab.close()
