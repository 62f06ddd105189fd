#!/usr/bin/env python3
"""Checks that holding the slider stops the morning for just that long.

Stet's page tests have a mouse with one button, so this drives Chromium's.
"""
import json
import random
import sys

sys.dont_write_bytecode = True
from chromium import open_tab

SLIDER = "[type=range]"
BUTTON_BITS = {"left": 1, "right": 2, "middle": 4}

# The slider, the picture, a disabled button, and somewhere outside the window.
PLACES = [SLIDER, ".stage", ".mornings button:disabled", None]

HELPERS = """
const minute = () => Number(find("[type=range]").value);

function middleOf(selector) {
  const { x, y, width, height } = find(selector).getBoundingClientRect();
  return [x + width / 2, y + height / 2];
}

// A busy machine plays slowly, so the time allowed is long.
async function reachesALaterMinute() {
  const start = minute(), deadline = performance.now() + 20000;
  await until(() => minute() > start || performance.now() > deadline);
  return minute() > start;
}

// Just Kevin's ribbon slides in every frame in which morning 1 moves at all.
async function isRunning() {
  const ribbon = () => find("#ribbon-39")?.getAttribute("d");
  await drawn();
  const before = ribbon();
  await drawn().then(drawn);
  return ribbon() != before;
}

// A headless browser has no menu to open, but a real one's would swallow the releases.
let wouldOpenMenu = false;
addEventListener("contextmenu", event => wouldOpenMenu = !event.defaultPrevented);
"""


class Mouse:
    def __init__(self, tab):
        self.tab, self.spot, self.down = tab, (0, 0), []

    def send(self, kind, button, **more):
        (x, y), bits = self.spot, sum(BUTTON_BITS[each] for each in self.down)
        event = dict(type=kind, x=x, y=y, button=button, buttons=bits, **more)
        self.tab.call("Input.dispatchMouseEvent", **event)

    def move_to(self, selector):
        self.spot = self.tab.run(f"middleOf({json.dumps(selector)})") if selector else (-20, -20)
        self.send("mouseMoved", self.down[0] if self.down else "none")

    def press(self, button):
        self.down.append(button)
        self.send("mousePressed", button, clickCount=1)

    def release(self, button):
        self.down.remove(button)
        self.send("mouseReleased", button, clickCount=1)


def hold_slider(tab):
    tab.resize(1440, 900)
    mouse = Mouse(tab)
    mouse.move_to(SLIDER)
    mouse.press("left")
    return mouse


def check_second_button(tab, other):
    mouse = hold_slider(tab)
    mouse.press(other)
    mouse.release("left")
    mouse.move_to(".stage")
    mouse.release(other)
    if not tab.run("reachesALaterMinute()"):
        yield f"the morning is frozen after the {other} button was let go on the picture"


def check_random_hold(tab, seed):
    """Does things at random until no button is down. The morning moves unless the left one is."""
    rng, mouse, story = random.Random(seed), hold_slider(tab), []
    while mouse.down:
        steps = [("move", rng.choice(PLACES)), ("resize", rng.choice([600, 1440]))]
        steps += [("release", button) for button in mouse.down]
        if "left" in mouse.down:
            steps += [("press", button) for button in BUTTON_BITS if button not in mouse.down]
        verb, what = rng.choice(steps)
        story.append(f"{verb} {what}")
        if verb == "resize":
            tab.resize(what, 900)
        else:
            {"move": mouse.move_to, "press": mouse.press, "release": mouse.release}[verb](what)
        if tab.run("isRunning()") == ("left" in mouse.down):
            yield f"the morning is {'running' if 'left' in mouse.down else 'frozen'} after {story}"
            break
    while mouse.down:
        mouse.release(mouse.down[0])


def check_unreported_release(tab):
    mouse = hold_slider(tab)
    mouse.down.clear()
    mouse.move_to(".stage")
    if not tab.run("isRunning()"):
        yield "the morning is frozen, though the mouse has moved with no button down"


def check_menu(tab):
    mouse = hold_slider(tab)
    for is_held in [True, False]:
        mouse.press("right")
        mouse.release("right")
        if tab.run("wouldOpenMenu") == is_held:
            yield "a menu opens during a hold" if is_held else "no menu opens after a hold"
        if is_held:
            mouse.release("left")


def check_second_finger(tab):
    hold_slider(tab).release("left")
    holder, other = (
        dict(zip("xy", tab.run(f"middleOf('{selector}')")), id=number)
        for number, selector in enumerate([SLIDER, "h1"])
    )
    for kind, fingers, is_held in [
        ("touchStart", [holder], True),
        ("touchStart", [holder, other], True),
        ("touchEnd", [other], True),
        ("touchEnd", [holder], False),
    ]:
        tab.call("Input.dispatchTouchEvent", type=kind, touchPoints=fingers)
        if tab.run("isRunning()") == is_held:
            yield f"the morning is {'running' if is_held else 'frozen'} after {kind} {fingers}"


def main():
    with open_tab() as tab:
        tab.visit()
        tab.run(HELPERS)
        tab.run("press('p')")
        faults = [*check_second_button(tab, "right"), *check_second_button(tab, "middle")]
        for seed in range(24):
            faults += check_random_hold(tab, seed)
        faults += [*check_unreported_release(tab), *check_menu(tab), *check_second_finger(tab)]
    sys.exit("\n".join(faults) or None)


if __name__ == "__main__":
    main()
