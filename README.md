# Live From the Turtle's Eye

Full sports coverage of forty invented butterflies queuing to sip a turtle's tears. Each one is its own data point: the area of its left wing is the time that it has waited, and the area of its right is the time that it has drunk. Their places in line run as ribbons toward the eye, and tangle when it blinks.

It's a page of HTML and SVG, written in Stet. Stet's pages are experimental, and this one has only been tried in Chromium.

    stet run          # serves the page, and prints its address
    stet prove
    stet test         # a few of the tests need Chromium

## Watching

- The morning runs from 7:00 to 10:00, in about four minutes. Coverage joins it at 7:49. Pause it, drag the slider, skip to the next blink, or ask for a new morning.
- Switch to the **standings** or the **teams**, and the field flies there. The **lap of honor** comes at full time, and choosing it skips to the end.
- Point at a butterfly or its ribbon for a card and a slow replay. Click to follow it through every change. The turtle's card lists her blinks.
- With a keyboard, use the finder, the box score and the shortcuts at the foot of the page. On a phone, the picture zooms.

## The rules, and how they're checked

The simulation decides only who stands where and when the eye is shut. A `Morning` records that and does the scoring, and everything on the page is read from it.

### Proved

These hold for any morning that can be recorded.

- **Only one butterfly drinks at a time.** No two gain drinking time in the same minute, and the whole field never has more of it than the minutes that have passed.
- A minute at the front of the line with the eye open adds one to a butterfly's drinking. Any other minute in line adds one to its waiting. Nothing else changes either figure.
- Nobody holds two places in line.
- A butterfly counts as overtaking exactly those who were in line, weren't behind it, and now are. Two can't overtake each other at once.
- Each departure, blink, sip, arrival and overtaking that's handed to the commentary really happened in that minute. The wording, the numbering of blinks, and that no arrival, first sip or blink is missed are only tested.
- The standings have each player once, in order of drinking and then waiting. Teams are in the same order by their totals. Adding those up is only tested.

### Only tested

No claim covers what's drawn, so page tests read it back and compare it with the morning.

- **Wing areas share one scale,** for both wings, all forty players and the key, in the queue, the standings and the teams. A card shows the same wings through a lens of its own, which is the same for every player.
- **Wings, ribbons and commentary agree.** Ribbons are stacked in the order of the line and end at their butterflies, and the wait that's called at a first sip is the one on the wing.
- **Anyone can be followed.** Nobody jumps when the formation, the time or the morning changes, even in mid-flight, and a followed player keeps their ring.
- Butterflies tilt, swerve and lap toward their larger wing. In generated mornings, most jumpers end up heavier on the right and most patient souls on the left, and every blink reorders the line.
- The pundit's circle is where the two ribbons cross.
- The cards, the prizes, the box score and the controls.

## What the brief left open

- Butterflies arrive through the morning, and rest on the shell once they've had enough. Time in the reeds or on the shell grows neither wing. If all forty waited all morning, nobody's right wing could be the larger.
- No minutes means no area. A faint outline of ten minutes shows where a small wing would be. A wingbeat narrows both wings for a moment, and pausing lays them flat.
- The clock names the minute that's under way. Figures and commentary are as of its end, while wings and places move there smoothly.
- Blinks and big jumps play in slow motion, and take up that much more of the ribbons.
- A big moment is the most dramatic so far, which may be getting overtaken. Someone who hasn't arrived gets a preview of their entrance.
- An exact tie in the standings goes by the roster's order. A tie for the patience prize goes to whoever is lower in the standings.
- Mornings are numbered, and the same number is always the same morning. The page starts paused for anyone who prefers reduced motion.

## The code

In site/src, rules/ has the morning and what can be said about it, and chart/ has the geometry. Neither has any vars or views. broadcast.stet and spotlight.stet hold the state, and views/ draws it.

The page uses Stet's look, icons, tabs, combobox, shortcuts, data_table and zoomable. It leaves out the hover cards of tooltips, and dialog, since a card would chase a moving butterfly or cover the ribbons that it explains. The standings on the big screen aren't a data_table because they're a formation of the butterflies themselves. zoomable is only used on narrow screens, since elsewhere the whole picture can be read.
