# Reviews

## 2027-01-08, at 4f847a4

One small bug, and two things for the owner to decide.

### Bug: "Last to drink" is "Nobody" when the line empties before full time

- **Input:** open `?morning=46556`, and choose Lap of honor. Playing to 10:00, or pausing and moving the slider there, does the same.
- **Right answer:** the score bug says "Last to drink: Pardon Mimi". It has Pardon Mimi drinking at 9:58, the commentary says "9:59 Pardon Mimi leaves after 3 minutes of salt", and nobody drinks after that. SPEC.md has the coverage agree with one morning, and README.md says that the score bug does.
- **What it did:** "Full time 10:00, Last to drink: Nobody", on a morning when all forty drank.
- It's the same on morning 91263, where it should be Sister Sky, and on 94954, where it should be Wallflower. No other morning's line empties.

### For the owner to decide

README.md gives both as deliberate, and both depart from the Show team ticket. They're on morning 1, paused at 7:49.

1. **Clicking a gap can lose the player that you follow.** Choose the Verdigris Rovers, follow Dawdle, and click the shell where Prudence would be. Dawdle loses the ring, and you're following Dolores. The gap at the eye does the same. The ticket says that pointing at or clicking a gap does nothing. Should the turtle answer there?
2. **Someone from another team can stay in the picture.** Follow Godot, and choose the Ember Bandits. Nine butterflies are drawn, and one is a Saint. The ticket says that other teams aren't drawn, "not even faintly", but SPEC.md says that anyone can be followed through every transition. Which should win?

### What was tried, and found right

- **All 100000 mornings,** through the rules alone: each is made, all forty arrive, the line never passes 24, and the shell's perches stay in the picture.
- **Mornings 1 to 3000 and the three above,** likewise: the commentary calls all nineteen arrivals, everyone has a replay at three times of the morning, and no left wing covers anyone at four later ones.
- **A random session in Chromium,** on the built page, changing the morning, time, formation, team, followed player and window size. At 507 stops, it was compared with a separate count from who stood where: wings, who's drawn, the drinker, and the card's figures, ranks and season points, and the league's totals. The mornings were the thirty in seasons 1, 2, 8, 1077, 9312 and 20000. Nothing differed, and nothing panicked.
- **Mouse, keyboard and touch:** holding the slider and letting go elsewhere, leaving the lap, shortcuts after a button is disabled, the finder, sorting the box score, tapping, panning and pinching on a phone, going back to All teams, and playing a round 5 to its lap.
- **Odd morning numbers** in the field and the address: both ends of the range, empty, signed, forty digits, other scripts' digits, broken escapes, and the same one twice.

No other browser was tried, nor a real phone or a screen reader.

## 2027-01-08, again, at 6d38f0a

This looked where the review above didn't, and what that one found is still open. There are three more bugs, worst first, and two things for the owner to decide. All were seen on the built page, in headless Chromium.

### Bug: a click on a ribbon is lost if the mouse moves a pixel

- **Input:** on morning 1, paused at 7:49, point at Julep's ribbon and press Escape, so that it isn't lit. Press the mouse button, move one pixel, and let go. In play it needs no Escape: rest the pointer in the tangle, and click that way on a ribbon that has slid under it.
- **Right answer:** you're following Julep, as you are if the mouse stays quite still. README.md says "A click follows whoever was pressed, though they move on".
- **What it did:** Julep got the ring and the card, so it looked as if it had worked. But nobody was followed, the card's button still said Follow, and the ring lasts only until the pointer leaves the picture.
- In play, with the pointer resting for 0.4 seconds before each click, this lost 4 of 28 clicks on ribbons: every one whose ribbon wasn't lit yet. With a still mouse it lost none of 33.

### Bug: the morning can stay frozen after the slider is let go

- **Input:** in play, hold the slider with the left button, and press the middle or the right one too. Let go of the left, move off the slider, and let go of the other.
- **Right answer:** the morning plays on. README.md says that holding the slider "stops it for just that long".
- **What it did:** the score bug said Live, but the clock stayed at 8:22 with no button down. Pause and Play didn't free it. New morning then stuck at 7:00, and Next blink at 7:19. Clicking the slider again freed it.
- It also froze when the window went from 1440 pixels wide to 600 during a hold, and the button came up off the slider.

### Bug, very small: the longest last call is cut off

- **Input:** open `?morning=21420` in a window 992 pixels wide, and choose Lap of honor.
- **Right answer:** the ticker has the whole remark. README.md says that the latest one reads whole, and 992 is among the widths that it's tested at.
- **What it did:** it stops at "They think it's all sodium. It", without "is now!". It fits from 996 pixels, and the other five mornings with four champions fit at 992.

### For the owner to decide

1. **Zooming by a double tap can lose the player that you follow.** On morning 1 at 390 by 800, tap Godot, and then double-tap the turtle's head or Lady Barge. The picture zooms, and you're following nobody. A double tap on the sky zooms and keeps Godot. Should a zoom's taps count as clicks?
2. **The league table needs a narrow font, and the page brings none.** With only Liberation Sans and Serif installed, open morning 10 at 10:00 in Season. The rule's last words run under the key, and Marge's wing covers the end of "Sulphur Chancers". Do such machines matter?

### What was tried, and found right

- **All 100000 mornings,** through the rules alone: no blink's second minute puts the line back in order, and no left wing covers anyone at 9:45, 9:52 or 10:00. Morning 17603, whose shell is piled highest, was looked at too.
- **Replays:** all forty, at five times of five mornings. Each has one, and no word of a finished replay leaves its screen.
- **Presses:** on wings as the clock passes a tenth minute, and by mouse on the zoomed picture. Holding the slider through Tab, the lap's shortcut, the wheel, a second finger and turning the phone.
- **Keys and the address:** shortcuts while the slider has the focus, Escape in the finder, holding Enter on New morning, the box score's page size and its focus as rows move, Back, and an address with other parts.
- **Long use:** a whole morning took 231 seconds and ended in the lap. Through 240 changes of morning, with constant pointing, the page didn't slow, and its heap reached only 7 MB.
- **Settings:** forced colors, where all can be read though the blink marks above the slider vanish, and an Arabic locale.

Again, no other browser was tried, nor a real phone or a screen reader.
