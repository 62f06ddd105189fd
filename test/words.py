#!/usr/bin/env python3
"""Checks that words read whole and stay clear, both with a narrow font and without one.

Stet's page tests get whatever fonts are installed. This gives Chromium just the ones that it names.
"""
import concurrent.futures
import os
import subprocess
import sys
import tempfile

sys.dont_write_bytecode = True
from chromium import open_tab

ORDINARY_FONTS = ["Liberation Sans", "Liberation Serif"]
FONT_SETS = {"no narrow font": ORDINARY_FONTS, "a narrow font": ORDINARY_FONTS + ["Liberation Sans Narrow"]}

# The narrowest window, and those on both sides of each change of layout.
WIDTHS = [320, 367, 368, 399, 400, 447, 448, 511, 512, 575, 576, 767, 768, 991, 992, 996, 1440]

# These have the most champions, or the most widely shared honors of any season.
CROWDED_LAPS = [69, 6740, 21420, 5385, 56405, 47760]

# This is morning 21420's, which README.md allows to be cut off at a few widths.
LONGEST_CALL = "Full time! Zip Malone, Lady Barge, Elbows and Wrong Way share the title"

HELPERS = """
const all = selector => [...document.querySelectorAll(selector)];
const box = element => element.getBoundingClientRect();
const overlap = (a, b) => a.left < b.right && b.left < a.right && a.top < b.bottom && b.top < a.bottom;

async function pauseAt(morning, minute) {
  find(".mornings input").value = morning;
  find(".mornings input").dispatchEvent(new Event("input", { bubbles: true }));
  find(".mornings form").requestSubmit();
  await until(() => find(".clock dt").textContent == "Live");
  await press("p");
  await slideTo(minute);
}

const outline = find("#wing-outline"), stride = outline.getTotalLength() / 40;
const edge = Array.from({ length: 40 }, (_, i) => outline.getPointAtLength(stride * i));

// The box round the real outline of a butterfly's wings, with their dark edge.
function wingBox(flier) {
  const points = [...flier.querySelectorAll(".waiting-wing, .drinking-wing")].flatMap(wing =>
    edge.map(({ x, y }) => new DOMPoint(x * 1.08, y * 1.08).matrixTransform(wing.getScreenCTM())));
  const xs = points.map(point => point.x), ys = points.map(point => point.y);
  return { left: Math.min(...xs), right: Math.max(...xs), top: Math.min(...ys), bottom: Math.max(...ys) };
}

function coveredWords() {
  const covers = [box(find(".wing-key rect")), ...all(".flier").map(wingBox)];
  return all(".scene > text, .team-name")
    .filter(words => covers.some(cover => overlap(cover, box(words))))
    .map(words => `"${words.textContent}" is covered`);
}

// Anyone may come first in their team, so every name has to end short of the longest wing there.
function namesWithinReach() {
  const spotOf = flier => flier.getScreenCTM().e;
  const reach = Math.max(...all(".flier").map(flier => spotOf(flier) - wingBox(flier).left));
  const firstColumn = Math.min(...all(".flier").map(spotOf));
  return all(".team-name")
    .filter(name => box(name).right > firstColumn - reach)
    .map(name => `"${name.textContent}" is within a wing's reach`);
}

// chart/lap.tests checks that nobody flies into this infield.
function strayPrizes() {
  const at = (x, y) => new DOMPoint(x, y).matrixTransform(find(".stage").getScreenCTM());
  const [corner, farCorner] = [at(284, 280), at(1026, 546)];
  const pieces = all(".award, .stage .turtle");
  return all(".award")
    .filter(prize => {
      const { left, top, right, bottom } = box(prize);
      return left < corner.x || top < corner.y || right > farCorner.x || bottom > farCorner.y
        || pieces.some(other => other != prize && overlap(box(other), box(prize)));
    })
    .map(prize => `"${prize.textContent}" isn't clear`);
}

function layoutFaults() {
  const parts = "html, .score-bug, .score-bug *, .channels, [role=tablist], [role=tab], .key-in-words, "
    + ".strip, .strip *, .team-choice, .controls, .controls button, .mornings input";
  const faults = all(parts)
    .filter(part => part.scrollWidth > part.clientWidth + 1)
    .map(part => `${part.className || part.tagName} overflows`);

  const rows = selector => all(selector)
    .map(part => box(part).top + box(part).height / 2)
    .sort((a, b) => a - b)
    .filter((middle, i, middles) => i == 0 || middle > middles[i - 1] + 3).length;
  // A scroll bar can leave the page less than the 320 pixels that one row of tabs needs.
  if (rows("[role=tab]") > 1 && find("html").clientWidth >= 320) faults.push("the tabs take two rows");
  if (rows(".controls :is(button, .timeline, form input)") > 3) faults.push("the controls take four rows");

  const key = box(find(".wing-key rect"));
  if (all(".wing-key text").some(words => box(words).left < key.left || box(words).right > key.right)) {
    faults.push("the key's words leave it");
  }

  return faults;
}

// Sliding to every minute at every width would be slow, so the ticker's lines are copied and put back.
const savedLines = new Map();

async function saveLines(minutes) {
  for (const minute of minutes) {
    await slideTo(minute);
    savedLines.set(find(".ticker li").textContent, find(".ticker li").cloneNode(true));
  }
}

function cutSavedRemarks() {
  return [...savedLines.values()].flatMap(line => {
    find(".ticker").prepend(line);
    const faults = cutRemark();
    line.remove();
    return faults;
  });
}

function cutRemark() {
  for (const animation of find(".ticker").getAnimations({ subtree: true })) animation.finish();
  const remark = find(".ticker p");
  return box(remark).bottom > box(find(".ticker")).bottom ? [`"${remark.textContent}" is cut off`] : [];
}
"""


def font_settings(folder, families):
    """Writes settings for fontconfig under which only these families are installed."""
    for family in families:
        listing = subprocess.check_output(["fc-list", "--format=%{file}\n", family], text=True)
        for file in listing.splitlines() or sys.exit(f"this needs the font {family}"):
            link = os.path.join(folder, os.path.basename(file))
            if not os.path.exists(link):
                os.symlink(file, link)
    settings = os.path.join(folder, "fonts.conf")
    with open(settings, "w") as file:
        file.write(f"<fontconfig><dir>{folder}</dir><cachedir>{folder}/cache</cachedir></fontconfig>")
    return settings


def show(tab, morning, minute):
    tab.run(f"pauseAt({morning}, {minute})")


def at_each_size(tab, checks):
    # Words only keep in scale with the picture if the browser doesn't round their letters' widths.
    for width in [320, 992, 1440]:
        tab.resize(width, 900)
        yield from (f"at {width} pixels, {fault}" for fault in tab.run(checks))


def check_boards(tab):
    # Morning 10 has a butterfly who waits all morning, and so has the longest wing there can be.
    show(tab, 10, 180)
    for formation in "235":
        tab.run(f"press('{formation}').then(landed)")
        yield from at_each_size(tab, "[...coveredWords(), ...namesWithinReach()]")

    show(tab, 100000, 179)  # This has the longest heading.
    tab.run("press('5').then(landed)")
    yield from at_each_size(tab, "coveredWords()")


def check_laps(tab):
    for morning in CROWDED_LAPS:
        show(tab, morning, 180)
        tab.run("press('4')")
        yield from at_each_size(tab, "strayPrizes()")


def check_remark(tab):
    tab.resize(320, 900)
    show(tab, 1, 73)
    yield from tab.run("cutRemark()")


def check_widths(tab):
    show(tab, 1, 0)
    tab.run(f"saveLines({list(range(181))})")
    for morning in [7, *CROWDED_LAPS]:
        show(tab, morning, 180)
        tab.run("saveLines([180])")

    show(tab, 56405, 180)  # Pardon Mimi, who has the widest name, is the last to drink.
    tab.run("find('#handle-25').dispatchEvent(new PointerEvent('pointermove', { bubbles: true }))")
    for width in WIDTHS:
        tab.resize(width, 900)
        for fault in tab.run("[...layoutFaults(), ...cutSavedRemarks()]"):
            if not (992 <= width <= 995 and LONGEST_CALL in fault):
                yield f"at {width} pixels, {fault}"


def faults_with(machine):
    with tempfile.TemporaryDirectory(ignore_cleanup_errors=True) as folder:
        with open_tab(FONTCONFIG_FILE=font_settings(folder, FONT_SETS[machine])) as tab:
            tab.visit()
            tab.run(HELPERS)
            checks = [check_boards, check_laps, check_remark, check_widths]
            return [f"With {machine}: {fault}" for check in checks for fault in check(tab)]


def main():
    with concurrent.futures.ProcessPoolExecutor(len(FONT_SETS)) as pool:
        faults = sum(pool.map(faults_with, FONT_SETS), [])
    sys.exit("\n".join(faults) or None)


if __name__ == "__main__":
    main()
