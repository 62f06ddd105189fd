# Live From the Turtle's Eye

Full sports coverage of forty invented butterflies queuing to sip a turtle's tears. Each one is its own data point: the area of its left wing is the time that it has waited, and the area of its right is the time that it has drunk. Their places in line run as ribbons toward the eye, and tangle when it blinks.

It's a page of HTML and SVG, written in Stet. Stet's pages are experimental, and this one has only been tried in Chromium.

    stet run             # serves the page, and prints its address
    stet prove
    stet test            # some of the tests need Chromium
    stet test --scripts  # adds the checks in test/, which need Python too

## The owner's decisions

- Cards and replays keep their own lenses, each the same for every player. The key is for the big screen.
- Wings beat, which briefly takes up to 40% off both. Pausing lays them flat.
- A patient soul may get lucky. About one in twenty drinks at least as long as they wait.
- After a cut, the ribbons are redrawn at once, and the butterflies fly to them.

## Watching

- The morning runs from 7:00 to 10:00, in about four minutes. Coverage joins it at 7:49. Pause it, drag the slider, skip to the next blink, or ask for a new morning. It stands still while the slider is held, and the right button opens no menu then. While the score bug says Live and no button or finger is down, the morning moves.
- Switch to the **standings**, the **teams** or the **season**, and the field flies there. The **lap of honor** comes at full time, and choosing it early shows the end.
- The score bug names whoever is drinking, or says Nobody. At full time it names whoever drank most recently, in their team's color, even if the line has emptied.
- Changing formation never loses your place, so leaving the lap returns to the moment at which you chose it. The slider, a link to a minute and a change of morning replace that moment with their own.
- Point at a butterfly or its ribbon for a card and a slow replay. Click to follow it through every change. The turtle's card lists her blinks.
- A click follows whoever was pressed, or lets them go if they were followed, even if the mouse slips or the picture changes before the button comes up.
- Zooming never changes whom you follow. A tap counts at once, so if it turns out to be half of a double tap or double click that zooms, it's taken back: whoever is followed and whose card shows are as before it.
- When the pointer leaves the picture, the card goes to whoever is followed, or else stays with whoever was last pointed at. Escape and Unfollow give it back to the leader.
- Under 992 pixels wide, a strip below the picture has the card's name and this morning's figures. Its button brings the full card into view, and starts the replay afresh.
- With a keyboard, use the finder, the box score and the shortcuts at the foot of the page. On a phone, the picture zooms. Where the picture is too small for its key to be read, a line below it says what each wing means.
- Words are laid out for a narrow font. A machine that has none uses Liberation Sans or Arial at a smaller size, except in the key. **Fonts wider than Liberation Sans and Serif aren't covered** by what's said here about words reading whole or staying clear.

## Showing one team

- **Show team** is a choice of All teams, which the page opens with, or one of the five. It's after New morning, or on a line above the ticker where the big screen is narrow. While it has the focus, letters pick a team by name and aren't shortcuts.
- With a team chosen, the queue draws just that team's butterflies and ribbons, in the line, in the reeds and on the shell. A proboscis goes with its butterfly. Nobody closes up, and the turtle, the key and the marks for places, times and blinks stay.
- **Whoever you follow is drawn too, even from another team,** with their ring, ribbon and proboscis, until you let them go. The brief says that you can follow any individual through every transition, and that outranks the choice.
- Those who aren't drawn can't be pointed at or clicked. Where a gap uncovers the turtle or a teammate's ribbon, that answers as it does anywhere else.
- The other four formations always show all forty. The score bug, the strip above the slider, the commentary, the box score, the finder and the cards still cover the whole field.
- The choice lasts through changes of time, formation and morning, and isn't in the address. Making it never moves the clock, starts or stops the morning, or changes the formation.
- It changes no figure, rank, call or place in line, and going back to All teams gives the picture that you'd have had without it.

## The season

- A season is five mornings, its rounds: mornings 1 to 5, 6 to 10, and so on.
- Each morning, players compete within their style: queue jumpers, sneaks, blink specialists and patient souls. They're compared as in the standings, by drinking and then by waiting. Nobody ahead of you earns 5 points, one ahead earns 3, and two ahead earns 1. Equals each get the full amount. Anyone who hasn't drunk that morning gets none.
- A player's total is the season's earlier rounds at full time, watched or not, plus this morning as it stands at the minute shown. A team's is the sum of its players'.
- Season ranks go by points alone, and are shared and written as other ranks are. Equals are listed in the roster's order.
- **Season** is the fifth formation, a league table in which the wings still show this morning. A player's card has their season total and rank.
- At round 5's full time, the call before the last names the champion teams. The lap names them too, and the Player of the Season, who has the most points. Equals share either honor.

## Getting about

- Mornings run from 1 to 100000. New morning, Previous morning and the field between them each start a morning from 7:00, in the queue, and you go on following whoever you were.
- After a change of morning the address names it, as `?morning=12`, without adding to the browser's history. Opening such an address joins that morning at 7:49.
- Anything but a whole number in that range gets "Mornings run from 1 to 100000." The field then changes nothing, and an address opens morning 1.

## The rules, and how they're checked

The simulation decides only who stands where and when the eye is shut. A `Morning` records that and does the scoring, and everything on the page is read from it.

### Proved

These rules hold on every morning. The proofs cover working out the answers, and stop short of the page. Asking for the right morning, minute and team, and turning the answers into pictures, words, crowns and prizes, are only tested.

**The line**

- **Only one butterfly drinks at a time.** The whole field never has more drinking time than the minutes that have passed.
- A minute at the front with the eye open adds one to a butterfly's drinking. Any other minute in line adds one to its waiting. Nothing else changes either figure.
- Nobody holds two places in line.
- The last to drink is the player whose drinking rose most recently. It's nobody only if nobody has drunk.
- A butterfly overtakes exactly those who were in line and not behind it a minute ago, and are behind it now. Each counts once, and two can't overtake each other at once.

**The wings, and who's drawn**

- At the end of a minute, the figures for a player's wings are that player's own. During it, they lie between those and the last minute's.
- The formula for a wing's size gives every minute the same area, to within rounding, up to the full 180.
- The rule for Show team hides exactly those who are on another team and aren't followed, and only in the queue.

**The commentary and the replays**

- Every event that's picked for the commentary really happened in that minute, and blinks are numbered in order.
- It always picks the start of a drink, the start of a blink, a drinker's departure and the result. The result has everyone with nobody ahead of them, in the roster's order.
- Unless a blink starts in that minute, it also picks the biggest overtaking, or an arrival if nobody overtook. That no arrival is missed is only tested.
- If it picks someone to fill a lull, they've waited longest of those in line who haven't drunk.
- Everyone who's in line at any time from 7:01 has a big moment of their own, with the true minute, places and rivals. It's an overtaking if they've been in one so far. It's never from the future, except to preview their first minute in line. That it's their most dramatic moment is only tested.

**The standings**

- Each player is listed once, in order of drinking and then waiting.
- Each team is listed once, with just its own players, best first. Its figures are the sums of theirs, and teams are ordered as players are.
- **Two players, or two teams, share a rank exactly when both their figures are equal.** A rank is one more than the number ahead, and is marked as shared only when it is.

**The season**

- **A morning's points are as the season's rules say:** 5, 3 or 1 by the number ahead in a player's style, and none without a drink. Nobody earns less than someone of their style who did no better.
- **A season depends only on the morning's number and the minute.** It counts each of its earlier mornings once, at full time, this one up to that minute, and none that's later.
- **A team's total is both the sum of its rounds and the sum of its players' totals.** Adding up one player's rounds into their total is only tested.
- The league table lists each team once, most points first, with just its own players, best first. That equals are in the roster's order there is only tested.
- A season rank is one more than the number with more points, and is marked as shared exactly when someone else has as many. The leading teams and the top scorers are exactly those with nobody ahead of them.

### Checked as each morning is made

In every morning that's shown, every jumper ends up heavier on the right, most patient souls end up heavier on the left, and every blink reorders the line. The simulation checks each morning for these, and plays another in the one case in five that falls short. It's proved that no morning gets past that check with a jumper the wrong way round. The other two checks are only tested, and so is that a good morning is always found.

### Only tested

No claim covers what's drawn, so page tests read it back and compare it with the morning.

- **Wing areas share one scale.** Chromium measures both wings of all forty players against the key, in each of the five formations, both paused and in play, where it allows for the wingbeat. The two wings are checked to have one shape. A card and a replay each show wings through a lens of their own, which measures the same for every player.
- **The commentary is true.** Every name and figure in it is checked against a plain count of who stood where, in simulated mornings and in nonsensical ones. So are the prizes.
- **Wings, ribbons and commentary agree with one morning.** An audit compares the wings, the commentary, the score bug, the boards, the card, every rank on them, the season's points, call and honors, the prizes, the crowns, the box score's first page and who has a ribbon with the morning that's on. It runs after each step of several sessions that change the formation, the time and the morning. Another test reads the box score's other pages. Ribbons are stacked in the order of the line and end at their butterflies once those have landed, on later mornings too. A card says what its butterfly is seen to be doing.
- **Anyone can be followed.** Nobody jumps when the formation, the time or the morning changes, even in mid-flight, and nobody shares a spot. A click follows whoever was pressed, though they move on, the mouse slips or the formation changes, and no control covers the picture. A followed player keeps their ring and their card. Everyone's butterfly, ribbon, streamer, tag and replay have their team's color. That's read from the markup for all forty. To catch a style sheet that overrides it, test/team_colors.py counts the pixels that Chromium paints for one player from each team.
- **Choosing a team only hides the others.** Two tabs go through the same changes of formation, time and morning, paused and in play, and one of them keeps changing team. Each butterfly and ribbon that it draws is just as in the other, and so are the figures, ranks and calls. The choice is tried by keyboard and by touch, and reads whole from 320 pixels up. A test can't tap the browser's own list of options, so it taps the choice and then sets it.
- **Butterflies fly lopsided.** They tilt toward their larger wing whether paused or playing, and on cards and in replays. They swerve and lap that way too.
- **Changing formation never loses your place,** to a part of a minute, and never starts or stops the morning. Holding the slider stops it for just that long, with a mouse or a finger. test/slider.py tries that with other buttons pressed too, the window resized, and the button let go elsewhere.
- **Left wings cover nobody once all have landed on the riverbank.** The line is checked with the largest wing in every place, and the shell in generated mornings and the two that fill it most. Both use the wing's real outline, held still. Butterflies do cross while they change places, and a hover may brush a neighbor.
- **The lap's words stay clear** of wings, crowns and name tags for a whole lap. Chromium checks that the prizes fit inside the track on the mornings with the most champions and Players of the Season.
- **The boards' headings and team names stay clear** of the key, and of the wings once all have landed.
- A replay's hero has a halo that lies in front of their rival.
- **Narrow windows.** At a range of widths from 320 pixels up, the score bug with the morning's number, the five tabs, what each wing means and the latest remark read whole, and the playback controls take at most three rows. The one exception is morning 21420's last call, which with a narrow font can lose its last words at 992 to 995 pixels wide. The strip says what the card does, lies against the picture, and never covers or moves it.
- **Fonts.** test/words.py checks the prizes, the boards and the narrow windows with only Liberation Sans and Serif, and again with Liberation Sans Narrow added. It needs those three installed.
- The card and the rings are the right player's after random runs of pointing, following and letting go, and after zooming by taps, clicks, a pinch, the button or a key.
- All forty get into the game, and the line fits the riverbank. The first hundred mornings keep their lines and their figures.
- The pundit's circle is where the two ribbons cross, and a replay is slower than its minute was live.
- The controls, the field, the address, the finder and the shortcuts.

## What the brief left open

- Butterflies arrive through the morning, and rest on the shell once they've had enough. Time in the reeds or on the shell grows neither wing. If all forty waited all morning, nobody's right wing could be the larger.
- No minutes means no area. A faint outline of ten minutes shows where a small wing would be.
- The clock names the minute that's under way. Figures and commentary are as of its end, while wings and places move there smoothly.
- Blinks and big jumps play in slow motion, and take up that much more of the ribbons.
- A big moment is the most dramatic so far, which may be getting overtaken. Someone who hasn't arrived gets a preview of their entrance.
- A blink has displaced those who come out of it in another place than they went in.
- The slider goes to a minute's start in play, and to its end when paused.
- Equals are listed in the roster's order, each with a spot of their own. The boards and the box score write "=12", a card writes "joint 12th", and a podium step has the medal of its rank. Joint firsts share the Golden Tear or the Salt Cellar, and each champion wears a crown.
- The other two prizes have one winner each. A tie for Patience of a Saint goes to whoever is listed lower in the standings, and one for Sharpest Elbows to whoever is listed higher. Between equals, that's the later in the roster for patience, and the earlier for elbows.
- The strip shows without scrolling in a window that's about 700 pixels high or more. In a shorter one it may take a scroll, since it never covers the picture.
- "As it stands" goes once the clock names 10:00, along with the last calls, since the figures are then final.
- A morning's number is written in digits, so "007" is morning 7, and "2.0" and "1,000" are refused. Going to the morning that's on starts it again. The message is beside the field for an entry, and under the title for an address. It stays until the next change of morning.
- The ticker has the season's call as its second line. On a phone, or if the last call takes two lines, it's only in the commentary box.
- The line stands in trios, and the shell's perches go by the length of each wait. After a very busy morning, the last to finish hover above the shell.
- Mornings are numbered, and the same number is always the same morning. The page starts paused for anyone who prefers reduced motion.

## The code

In site/src, rules/ has the morning, the season and what can be said about them, and chart/ has the geometry. Neither has any vars or views. broadcast.stet and spotlight.stet hold the state, and views/ draws it. Among the tests, rules/samples.tests has the plain count, and audit.tests has the audit, which should learn about any figure that's added to the page. The scripts in test/ drive Chromium through test/chromium.py, for what page tests can't do.

The page uses Stet's look, icons, tabs, combobox, shortcuts, data_table and zoomable. It leaves out the hover cards of tooltips, and dialog, since a card would chase a moving butterfly or cover the ribbons that it explains. The standings and the league table aren't a data_table because they're formations of the butterflies themselves. The message about a morning's number isn't one of toasts, since it should stay until it's put right, and mustn't cover the picture. Show team is a plain select and not the one in menus, since its options need no markup and a phone has its own picker for it. zoomable is only used on narrow screens, since elsewhere the whole picture can be read.
