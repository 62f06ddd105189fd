#!/usr/bin/env python3
"""Checks that butterflies, ribbons, streamers, tags and replays are painted in team colors.

Stet's page tests can read the markup, but not what a style sheet makes of it. So this has Chromium
photograph each mark by itself, and counts its pixels.
"""
import json
import sys

sys.dont_write_bytecode = True
from chromium import open_tab

# The roster has eight of each team, in this order.
TEAM_COLORS = ["#ff8542", "#4cc3ff", "#ffdf4f", "#ff74c3", "#62eab0"]

# The page tests read all forty's colors from the markup. These are one from each team, Godot among
# them, who have a ribbon at 8:15 and both wings by 10:00.
PLAYERS = [4, 12, 19, 29, 33]

# The rest of a mark may be edging, veins or spots.
LEAST_SHARE = 0.2

HELPERS = """
const mask = new CSSStyleSheet();
document.adoptedStyleSheets = [mask];

// Hides all but one mark, and returns the box to photograph.
function isolate(selector, frame) {
  mask.replaceSync(`
    * { background: none !important; animation: none !important; transition: none !important }
    body { visibility: hidden }
    ${selector} { visibility: visible }`);
  const { left, right, top, height } = find(frame).getBoundingClientRect();
  const x = Math.max(left, 0);
  return { x, y: top - 2, width: right - x, height: height + 4 };  // A level line has no height.
}

// The share of a picture's painted pixels that are this color, to within rounding.
async function shareOf(color, png) {
  const bytes = Uint8Array.from(atob(png), letter => letter.charCodeAt(0));
  const picture = await createImageBitmap(new Blob([bytes]));
  const pen = new OffscreenCanvas(picture.width, picture.height).getContext("2d");
  pen.drawImage(picture, 0, 0);
  const { data } = pen.getImageData(0, 0, picture.width, picture.height);
  let painted = 0, matching = 0;
  for (let at = 0; at < data.length; at += 4) {
    if (data[at + 3] < 48) continue;
    painted += 1;
    if (color.every((level, channel) => Math.abs(data[at + channel] - level) <= 3)) matching += 1;
  }
  return painted && matching / painted;
}

function pointAt(player) {
  find(`#handle-${player}`).dispatchEvent(new PointerEvent("pointermove", { bubbles: true }));
  return drawn();
}
"""


def expect_color(tab, player, selector, frame=None):
    color = TEAM_COLORS[player // 8]
    box = tab.run(f"isolate({json.dumps(selector)}, {json.dumps(frame or selector)})")
    scale = 300 / max(box["width"], box["height"])
    png = tab.call("Page.captureScreenshot", clip={**box, "scale": scale})["data"]
    share = tab.run(f"shareOf({list(bytes.fromhex(color[1:]))}, '{png}')")
    if share < LEAST_SHARE:
        sys.exit(f"{selector}: only {share:.0%} of player {player}'s mark is painted {color}")


def check_queue(tab, player):
    expect_color(tab, player, f".ribbons #ribbon-{player}")
    expect_color(tab, player, f"#player-{player} .waiting-wing")
    tab.run(f"pointAt({player})")
    expect_color(tab, player, f".lit #ribbon-{player}")
    expect_color(tab, player, ".marker path")
    expect_color(tab, player, "#card header .waiting-wing")
    rival = tab.run(f"find('[id^=runner-]:not(#runner-{player})').id").removeprefix("runner-")
    for runner, trail in [(player, ".replay .hero"), (int(rival), ".replay .rival")]:
        expect_color(tab, runner, trail)
        expect_color(tab, runner, f"#runner-{runner} .waiting-wing")
        expect_color(tab, runner, f"#runner-{runner} .name")
    teammates = f".replay .extra[stroke='{TEAM_COLORS[player // 8]}']"
    expect_color(tab, player, teammates, frame=".replay > svg")
    tab.run("press('Escape')")


def check_lap(tab, player):
    expect_color(tab, player, f":nth-child({player + 1} of .streamer)")
    for part in [".waiting-wing", ".drinking-wing", "[href='#butterfly-body']"]:
        expect_color(tab, player, f"#player-{player} {part}")


def main():
    with open_tab() as tab:
        tab.visit()
        tab.call("Emulation.setDefaultBackgroundColorOverride", color=dict(r=0, g=0, b=0, a=0))
        tab.run(HELPERS)
        tab.run("slideTo(75).then(landed)")
        for player in PLAYERS:
            check_queue(tab, player)
        tab.run("press('4').then(landed)")
        for player in PLAYERS:
            check_lap(tab, player)


if __name__ == "__main__":
    main()
