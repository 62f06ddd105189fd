#!/usr/bin/env python3
"""Checks that holding the slider stops the morning for just that long.

Stet's page tests have a mouse with one button, so this drives Chromium's.
"""
import json
import sys

sys.dont_write_bytecode = True
from chromium import open_tab

SLIDER = "[type=range]"
BUTTON_BITS = {"left": 1, "right": 2, "middle": 4}

HELPERS = """
const minute = () => Number(find("[type=range]").value);

function middleOf(selector) {
  const { x, y, width, height } = find(selector).getBoundingClientRect();
  return [x + width / 2, y + height / 2];
}

// A busy machine plays slowly, so the time allowed is long.
async function reachesALaterMinute() {
  const start = minute(), deadline = performance.now() + 20000;
  await until(() => minute() > start || performance.now() > deadline);
  return minute() > start;
}
"""


class Mouse:
    def __init__(self, tab):
        self.tab, self.spot, self.down = tab, (0, 0), []

    def send(self, kind, button, **more):
        (x, y), bits = self.spot, sum(BUTTON_BITS[each] for each in self.down)
        event = dict(type=kind, x=x, y=y, button=button, buttons=bits, **more)
        self.tab.call("Input.dispatchMouseEvent", **event)

    def move_to(self, selector):
        self.spot = self.tab.run(f"middleOf({json.dumps(selector)})")
        self.send("mouseMoved", self.down[0] if self.down else "none")

    def press(self, button):
        self.down.append(button)
        self.send("mousePressed", button, clickCount=1)

    def release(self, button):
        self.down.remove(button)
        self.send("mouseReleased", button, clickCount=1)


def hold_slider_in_play(tab):
    tab.visit()
    tab.resize(1440, 900)
    tab.run(HELPERS)
    tab.run("press('p')")
    mouse = Mouse(tab)
    mouse.move_to(SLIDER)
    mouse.press("left")
    return mouse


def check_second_button(tab, other):
    mouse = hold_slider_in_play(tab)
    mouse.press(other)
    mouse.release("left")
    mouse.move_to(".stage")
    mouse.release(other)
    if not tab.run("reachesALaterMinute()"):
        yield f"the morning is frozen after the {other} button was let go on the picture"


def main():
    with open_tab() as tab:
        faults = [*check_second_button(tab, "right"), *check_second_button(tab, "middle")]
    sys.exit("\n".join(faults) or None)


if __name__ == "__main__":
    main()
