#!/usr/bin/env python3
"""Checks that butterflies, ribbons, streamers, tags and replays are painted in team colors.

Stet's page tests can read the markup, but not what a style sheet makes of it. So this has Chromium
photograph each mark by itself, and counts its pixels.
"""
import http.server
import json
import os
import shutil
import signal
import subprocess
import sys
import tempfile
import threading

# The roster has eight of each team, in this order.
TEAM_COLORS = ["#ff8542", "#4cc3ff", "#ffdf4f", "#ff74c3", "#62eab0"]

# The page tests read all forty's colors from the markup. These are one from each team, Godot among
# them, who have a ribbon at 8:15 and both wings by 10:00.
PLAYERS = [4, 12, 19, 29, 33]

# The rest of a mark may be edging, veins or spots.
LEAST_SHARE = 0.2

HELPERS = """
const find = selector => document.querySelector(selector);
const drawn = () => new Promise(requestAnimationFrame);
const mask = new CSSStyleSheet();
document.adoptedStyleSheets = [mask];

// Hides all but one mark, and returns the box to photograph.
function isolate(selector, frame) {
  mask.replaceSync(`
    * { background: none !important; animation: none !important; transition: none !important }
    body { visibility: hidden }
    ${selector} { visibility: visible }`);
  const { left, right, top, height } = find(frame).getBoundingClientRect();
  const x = Math.max(left, 0);
  return { x, y: top - 2, width: right - x, height: height + 4 };  // A level line has no height.
}

// The share of a picture's painted pixels that are this color, to within rounding.
async function shareOf(color, png) {
  const bytes = Uint8Array.from(atob(png), letter => letter.charCodeAt(0));
  const picture = await createImageBitmap(new Blob([bytes]));
  const pen = new OffscreenCanvas(picture.width, picture.height).getContext("2d");
  pen.drawImage(picture, 0, 0);
  const { data } = pen.getImageData(0, 0, picture.width, picture.height);
  let painted = 0, matching = 0;
  for (let at = 0; at < data.length; at += 4) {
    if (data[at + 3] < 48) continue;
    painted += 1;
    if (color.every((level, channel) => Math.abs(data[at + channel] - level) <= 3)) matching += 1;
  }
  return painted && matching / painted;
}

async function until(condition) {
  while (!condition()) await drawn();
}

// Butterflies stop swaying once the last of them has landed.
const landed = () => until(() => !find(".pose:not([transform^='translate(0.0 0.0)'])"));

function slideTo(minute) {
  find("[type=range]").value = minute;
  find("[type=range]").dispatchEvent(new Event("input", { bubbles: true }));
  return drawn();
}

function pointAt(player) {
  find(`#handle-${player}`).dispatchEvent(new PointerEvent("pointermove", { bubbles: true }));
  return drawn();
}

function press(key) {
  find("main").dispatchEvent(new KeyboardEvent("keydown", { key, bubbles: true }));
  return drawn();
}
"""


class Tab:
    """A tab that's driven by the DevTools protocol, over Chromium's descriptors 3 and 4."""

    def __init__(self, chromium, profile):
        flags = ["--headless", "--remote-debugging-pipe", f"--user-data-dir={profile}"]
        flags += ["--disable-gpu", "--disable-background-networking", "--window-size=1440,1100"]
        flags += ["--force-prefers-reduced-motion"]  # The page starts paused, and replays finished.
        if os.geteuid() == 0:
            flags.append("--no-sandbox")  # Chromium has no sandbox for root.
        self.process = subprocess.Popen(
            ["sh", "-c", 'exec "$@" 3<&0 4>&1 >/dev/null 2>&1', "sh", chromium, *flags],
            stdin=subprocess.PIPE,
            stdout=subprocess.PIPE,
        )
        self.session = {}
        target = self.call("Target.createTarget", url="about:blank")
        self.session = self.call("Target.attachToTarget", **target, flatten=True)

    def call(self, method, **params):
        request = {"id": 1, "method": method, "params": params, **self.session}
        self.process.stdin.write(json.dumps(request).encode() + b"\0")
        self.process.stdin.flush()
        while True:
            message = bytearray()
            while (byte := self.process.stdout.read(1)) != b"\0":
                message += byte or sys.exit("Chromium has gone")
            reply = json.loads(message)
            if "id" not in reply:
                continue
            if "error" in reply or "exceptionDetails" in reply["result"]:
                sys.exit(f"{method} {params} failed: {reply}")
            return reply["result"]

    def run(self, code):
        reply = self.call("Runtime.evaluate", expression=code, awaitPromise=True, returnByValue=True)
        return reply["result"].get("value")

    def close(self):
        self.process.stdin.close()
        self.process.wait()


def expect_color(tab, player, selector, frame=None):
    color = TEAM_COLORS[player // 8]
    box = tab.run(f"isolate({json.dumps(selector)}, {json.dumps(frame or selector)})")
    scale = 300 / max(box["width"], box["height"])
    png = tab.call("Page.captureScreenshot", clip={**box, "scale": scale})["data"]
    share = tab.run(f"shareOf({list(bytes.fromhex(color[1:]))}, '{png}')")
    if share < LEAST_SHARE:
        sys.exit(f"{selector}: only {share:.0%} of player {player}'s mark is painted {color}")


def check_queue(tab, player):
    expect_color(tab, player, f".ribbons #ribbon-{player}")
    expect_color(tab, player, f"#player-{player} .waiting-wing")
    tab.run(f"pointAt({player})")
    expect_color(tab, player, f".lit #ribbon-{player}")
    expect_color(tab, player, ".marker path")
    expect_color(tab, player, "#card header .waiting-wing")
    rival = tab.run(f"find('[id^=runner-]:not(#runner-{player})').id").removeprefix("runner-")
    for runner, trail in [(player, ".replay .hero"), (int(rival), ".replay .rival")]:
        expect_color(tab, runner, trail)
        expect_color(tab, runner, f"#runner-{runner} .waiting-wing")
        expect_color(tab, runner, f"#runner-{runner} .name")
    teammates = f".replay .extra[stroke='{TEAM_COLORS[player // 8]}']"
    expect_color(tab, player, teammates, frame=".replay > svg")
    tab.run("press('Escape')")


def check_lap(tab, player):
    expect_color(tab, player, f":nth-child({player + 1} of .streamer)")
    for part in [".waiting-wing", ".drinking-wing", "[href='#butterfly-body']"]:
        expect_color(tab, player, f"#player-{player} {part}")


def find_chromium():
    names = [os.environ.get("CHROME"), os.environ.get("CHROME_PATH")]
    names += ["chrome-headless-shell", "chromium", "chromium-browser", "google-chrome"]
    for name in filter(None, names):
        if shutil.which(name):
            return name
    sys.exit("this needs Chromium, on PATH or at CHROME_PATH")


class Site(http.server.SimpleHTTPRequestHandler):
    def __init__(self, *args):
        super().__init__(*args, directory=os.environ["SITE"])

    def log_message(self, *args):
        pass


def main():
    signal.signal(signal.SIGALRM, lambda *_: sys.exit("timed out"))
    signal.alarm(300)
    server = http.server.ThreadingHTTPServer(("127.0.0.1", 0), Site)
    threading.Thread(target=server.serve_forever, daemon=True).start()
    with tempfile.TemporaryDirectory(ignore_cleanup_errors=True) as profile:
        tab = Tab(find_chromium(), profile)
        try:
            tab.call("Page.navigate", url=f"http://127.0.0.1:{server.server_port}/")
            tab.call("Emulation.setDefaultBackgroundColorOverride", color=dict(r=0, g=0, b=0, a=0))
            tab.run(HELPERS)
            tab.run("until(() => find('.flier')).then(() => slideTo(75)).then(landed)")
            for player in PLAYERS:
                check_queue(tab, player)
            tab.run("press('4').then(landed)")
            for player in PLAYERS:
                check_lap(tab, player)
        finally:
            tab.close()


if __name__ == "__main__":
    main()
