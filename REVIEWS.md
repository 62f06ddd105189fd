# Reviews

## 2027-01-08, at 4f847a4

One small bug, and two things for the owner to decide.

### Bug: "Last to drink" is "Nobody" when the line empties before full time

- **Input:** open `?morning=46556`, and choose Lap of honor. Playing to 10:00, or pausing and moving the slider there, does the same.
- **Right answer:** the score bug says "Last to drink: Pardon Mimi". It has Pardon Mimi drinking at 9:58, the commentary says "9:59 Pardon Mimi leaves after 3 minutes of salt", and nobody drinks after that. SPEC.md has the coverage agree with one morning, and README.md says that the score bug does.
- **What it did:** "Full time 10:00, Last to drink: Nobody", on a morning when all forty drank.
- It's the same on morning 91263, where it should be Sister Sky, and on 94954, where it should be Wallflower. No other morning's line empties.

### For the owner to decide

README.md gives both as deliberate, and both depart from the Show team ticket. They're on morning 1, paused at 7:49.

1. **Clicking a gap can lose the player that you follow.** Choose the Verdigris Rovers, follow Dawdle, and click the shell where Prudence would be. Dawdle loses the ring, and you're following Dolores. The gap at the eye does the same. The ticket says that pointing at or clicking a gap does nothing. Should the turtle answer there?
2. **Someone from another team can stay in the picture.** Follow Godot, and choose the Ember Bandits. Nine butterflies are drawn, and one is a Saint. The ticket says that other teams aren't drawn, "not even faintly", but SPEC.md says that anyone can be followed through every transition. Which should win?

### What was tried, and found right

- **All 100000 mornings,** through the rules alone: each is made, all forty arrive, the line never passes 24, and the shell's perches stay in the picture.
- **Mornings 1 to 3000 and the three above,** likewise: the commentary calls all nineteen arrivals, everyone has a replay at three times of the morning, and no left wing covers anyone at four later ones.
- **A random session in Chromium,** on the built page, changing the morning, time, formation, team, followed player and window size. At 507 stops, it was compared with a separate count from who stood where: wings, who's drawn, the drinker, and the card's figures, ranks and season points, and the league's totals. The mornings were the thirty in seasons 1, 2, 8, 1077, 9312 and 20000. Nothing differed, and nothing panicked.
- **Mouse, keyboard and touch:** holding the slider and letting go elsewhere, leaving the lap, shortcuts after a button is disabled, the finder, sorting the box score, tapping, panning and pinching on a phone, going back to All teams, and playing a round 5 to its lap.
- **Odd morning numbers** in the field and the address: both ends of the range, empty, signed, forty digits, other scripts' digits, broken escapes, and the same one twice.

No other browser was tried, nor a real phone or a screen reader.
