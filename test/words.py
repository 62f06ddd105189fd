#!/usr/bin/env python3
"""Checks that words read whole and stay clear on a machine that has no narrow font.

Stet's page tests get whatever fonts are installed. This gives Chromium just the ones that it names.
"""
import os
import subprocess
import sys
import tempfile

sys.dont_write_bytecode = True
from chromium import open_tab

ORDINARY_FONTS = ["Liberation Sans", "Liberation Serif"]

HELPERS = """
const all = selector => [...document.querySelectorAll(selector)];
const box = element => element.getBoundingClientRect();
const overlap = (a, b) => a.left < b.right && b.left < a.right && a.top < b.bottom && b.top < a.bottom;

// The box round the real outline of a butterfly's wings, with their dark edge.
function wingBox(flier) {
  const outline = find("#wing-outline");
  const edge = Array.from({ length: 40 }, (_, i) => outline.getPointAtLength(outline.getTotalLength() * i / 40));
  const points = [...flier.querySelectorAll(".waiting-wing, .drinking-wing")].flatMap(wing =>
    edge.map(({ x, y }) => new DOMPoint(x * 1.08, y * 1.08).matrixTransform(wing.getScreenCTM())));
  const xs = points.map(point => point.x), ys = points.map(point => point.y);
  return { left: Math.min(...xs), right: Math.max(...xs), top: Math.min(...ys), bottom: Math.max(...ys) };
}

function coveredWords() {
  const covers = [box(find(".wing-key rect")), ...all(".flier").map(wingBox)];
  return all(".scene > text, .team-name")
    .filter(words => covers.some(cover => overlap(cover, box(words))))
    .map(words => `"${words.textContent}" is covered`);
}

function cutRemark() {
  for (const animation of find(".ticker").getAnimations({ subtree: true })) animation.finish();
  const remark = find(".ticker p");
  return box(remark).bottom > box(find(".ticker")).bottom ? [`"${remark.textContent}" is cut off`] : [];
}
"""


def font_settings(folder, families):
    """Writes settings for fontconfig under which only these families are installed."""
    for family in families:
        listing = subprocess.check_output(["fc-list", "--format=%{file}\n", family], text=True)
        for file in listing.splitlines() or sys.exit(f"this needs the font {family}"):
            link = os.path.join(folder, os.path.basename(file))
            if not os.path.exists(link):
                os.symlink(file, link)
    settings = os.path.join(folder, "fonts.conf")
    with open(settings, "w") as file:
        file.write(f"<fontconfig><dir>{folder}</dir><cachedir>{folder}/cache</cachedir></fontconfig>")
    return settings


def show(tab, morning, minute, width):
    tab.visit(morning)
    tab.resize(width, 900)
    tab.run(HELPERS)
    tab.run(f"slideTo({minute})")


def check_league_table(tab):
    show(tab, 10, 180, 1440)
    yield from tab.run("press('5').then(landed).then(coveredWords)")


def check_remark(tab):
    show(tab, 1, 73, 320)
    yield from tab.run("cutRemark()")


def main():
    with tempfile.TemporaryDirectory(ignore_cleanup_errors=True) as folder:
        with open_tab(FONTCONFIG_FILE=font_settings(folder, ORDINARY_FONTS)) as tab:
            faults = [*check_league_table(tab), *check_remark(tab)]
    sys.exit("\n".join(faults) or None)


if __name__ == "__main__":
    main()
