# Live From the Turtle's Eye

Forty invented butterflies queue to sip salt from the tears of a turtle named Dolores, and this page covers their morning as if it were a sport. It's also a chart of who waits and who is rewarded. It's made of HTML and SVG, and written in Stet. Stet's pages are experimental, and this one has only been tried in Chromium.

**Each butterfly is one player,** in the color of one of five teams. The area of its left wing is the time that it has waited, and the area of its right wing is the time that it has drunk. Wherever it's shown, it tilts toward the larger wing, and it swerves and circles that way too.

**Each ribbon is one player's place in line over time.** The front of the line is at the top, by the turtle's eye, and the past slides away to the left of each butterfly. Two ribbons cross where one player overtook another, and they all tangle when the turtle blinks.

**A morning is won by whoever has drunk longest** when it ends, at 10:00, which is called full time. Between equal drinkers, the longer wait wins. Players who are equal on both share the title.

## Watch a morning

You need Stet, and Node 22.15 or later. Run this in the project's folder:

    stet run

1. Open http://127.0.0.1:8080/?morning=1. The morning is already playing. The *score bug*, which is the small scoreboard beside the title, says "Live", and its clock runs on from 7:49.
2. Press the pause button under the picture, and drag the slider all the way to the left. The score bug says "Paused" and "7:00".
3. Press **Next blink**. The morning plays from 7:18, the eye shuts and the ribbons tangle. The *ticker*, which is the commentary under the picture, says "Dolores BLINKS! That's number 1, and the line is in the air!"
4. Type `Godot` in the *finder*, the field that says "Find a player", and press Enter. Godot gets a ring, and his card shows his figures and a slow replay.
5. Choose **Lap of honor** above the picture. The score bug says "Full time", the butterflies fly to a track, and the Golden Tear goes to "Lucy Fur · drank for 17 minutes".

With a keyboard alone, use the finder, the table called the box score, and the shortcuts that are listed at the foot of the page.

## The rules

### The line

- A morning starts at 7:00. Mornings are simulated and numbered, and the same number is always the same morning.
- Butterflies wait in the reeds until they join the line, and rest on the turtle's shell once they've had enough. All forty get into the game, and the line always fits the riverbank.
- Only one butterfly drinks at a time. A minute at the front with the eye open adds one to its drinking, and any other minute in line adds one to its waiting. Nothing else changes either figure.
- A butterfly overtakes those who were in line and not behind it a minute ago, and are behind it now.
- Every blink reorders the line. It has *displaced* those who come out of it in another place than they went in.
- Each player has a style: queue jumper, sneak, blink specialist or patient soul. Every queue jumper ends the morning with a larger right wing, and most patient souls with a larger left one. About one patient soul in twenty drinks at least as long as they wait.

### The picture

- The butterflies have five *formations*: the queue, the standings, the teams, the lap of honor and the season. When the formation, the time or the morning changes, the ribbons are redrawn at once, and each butterfly flies to a spot of its own without jumping.
- Wings, ribbons and commentary all agree with the morning that's on. A ribbon ends at its butterfly once that has landed in line.
- A player's ribbon, name tag, replay and *streamer*, which is their trail in the lap, have their team's color.
- Every wing in the picture has one shape, and is on the scale of the key. A card and a replay each have their own magnification, which is the same for every player.
- No minutes means no area. A faint outline of ten minutes shows where a small wing would be.
- A wingbeat briefly takes up to 40% off both wings, and pausing lays them flat.
- The line stands in trios, and perches on the shell go by the length of each wait. After a very busy morning, the last to finish hover above the shell.
- Once all have landed in the queue, no left wing covers anyone. Butterflies do cross while they change places, and one that's hovering may brush a neighbor.
- The lap's prizes fit inside the track, and its words stay clear of wings, crowns and name tags. The tables' headings and team names stay clear of the key, and of the wings once all have landed.

### The clock

- A morning plays in about four minutes. The page always joins it at 7:49, and starts paused for anyone who prefers reduced motion.
- The clock names the minute that's under way. Figures and commentary are as of that minute's end, while wings and places move there smoothly.
- Blinks and big jumps play in slow motion, and take up that much more of the ribbons.
- The slider goes to a minute's start in play, and to its end when paused. The bar above it shows whose team has had the eye, and marks the blinks.
- The morning stands still for just as long as a mouse or a finger holds the slider, and the right button opens no menu meanwhile. A hold also ends if the window loses the focus. Whenever the score bug says Live and nothing is held, the morning moves.
- Changing formation never starts or stops the morning, or loses your moment in it, even by a part of a minute.
- The lap of honor comes at full time. Choosing it early shows the end, and leaving it returns to the moment at which you chose it. The slider, a link to a minute and a change of morning replace that moment with their own.
- The score bug names whoever is drinking, or says Nobody. At full time it names whoever drank most recently, in their team's color, even if the line has emptied.

### Cards and following

- Pointing at a butterfly or its ribbon shows that player's card, which says what they're doing. The turtle's card lists her blinks.
- A click follows whoever was pressed, or lets them go if they were followed. That holds even if the mouse slips or the picture changes before the button comes up.
- Anyone can be followed through every change of formation, time and morning, and keeps their ring and their card.
- When the pointer leaves the picture, the card goes to whoever is followed, or else stays with whoever was last pointed at. Escape and Unfollow give it back to the leader.
- A card replays its player's *big moment*, more slowly than it happened. That's their most dramatic minute so far, which may be getting overtaken. Someone who hasn't arrived gets a preview of their entrance.
- In a replay, a pundit circles the spot where the two ribbons cross, and the player has a halo that lies in front of their rival.

### Showing one team

- **Show team** offers All teams, which the page opens with, and each of the five. It comes after New morning, or on a line above the ticker where the picture is narrow. While it has the focus, letters pick a team by name and aren't shortcuts.
- With a team chosen, the queue draws only that team's butterflies, ribbons and proboscises, whether in the line, in the reeds or on the shell. Whoever you follow is drawn too, with their ring, until you let them go.
- Those who aren't drawn leave gaps, and can't be pointed at or clicked. If a gap uncovers the turtle or a teammate's ribbon, that answers as usual.
- Nothing else changes, including the clock, the formation, the turtle, the key, the chart's labels and every figure, rank and call. The other four formations and the rest of the page cover all forty, and All teams brings back the picture that you'd have had.
- The choice lasts through changes of time, formation and morning, and isn't in the address.

### Ranks and prizes

- The standings order players in the way that decides a morning. A team's figures are the sums of its players', and teams are ordered in the same way.
- A rank is one more than the number ahead, and equals share it. Tables write "=12", a card writes "joint 12th", and a step of the podium has the medal of its rank. Equals are listed in the order of the *roster*, which is the list of players in site/src/rules/roster.stet.
- The morning's champion wins the Golden Tear and wears a crown, and the best team wins the Salt Cellar. Joint firsts share either prize, and each champion has a crown.
- Patience of a Saint is for the longest wait, and Sharpest Elbows is for the most overtaking outside blinks. Each has one winner. A tie for patience goes to whoever is listed lower in the standings, and a tie for elbows to whoever is listed higher.

### The season

- A season is five mornings, which are its rounds: mornings 1 to 5, 6 to 10, and so on.
- Each morning, players are compared within their style, as in the standings. Having nobody ahead earns 5 points, one ahead earns 3, and two ahead earns 1. Equals each get the full amount, and anyone who hasn't drunk that morning gets none.
- A player's total is the season's earlier rounds at full time, watched or not, plus this morning at the minute shown. A team's total is the sum of its players'. Season ranks go by points alone.
- The Season formation is a league table, in which the wings still show this morning. Its heading says "as it stands" until the clock names 10:00, when the figures are final and the last calls are made. A player's card has their season total and rank.
- At round 5's full time, the call before the last names the champion teams. It's the ticker's second line, but on a phone, or if the last call takes two lines, it's only in the commentary box further down the page.
- That round's lap also names the champions, and the Player of the Season, who has the most points. Equals share either honor.

### Choosing a morning

- Mornings run from 1 to 100000. New morning, Previous morning and the field between them each start a morning from 7:00, in the queue. Going to the morning that's on starts it again.
- After a change of morning the address names it, as in `?morning=12`, without adding to the browser's history. Opening such an address joins that morning.
- A morning's number is written in digits, so "007" is morning 7, and "2.0" and "1,000" are refused. A refused entry changes nothing, and a refused address opens morning 1.
- A refusal says "Mornings run from 1 to 100000." until the next change of morning. That's beside the field for an entry, and under the title for an address.

### Small windows and fonts

- Under 992 pixels wide, a *strip* against the bottom of the picture has the card's name and this morning's figures. Its button brings the full card into view, and starts the replay afresh. It shows without scrolling in a window that's about 700 pixels high or more.
- No control covers the picture, and the strip never covers or moves it.
- Under 768 pixels wide, the picture zooms. Zooming never changes who's followed or whose card shows. A tap or a click counts at once, and is taken back if it turns out to be half of a double one that zooms. In a wider window, a double click is two clicks.
- Where the picture is too small for its key to be read, a line below it says what each wing means.
- From 320 pixels up, that line, the score bug with the morning's number, the five tabs, Show team and the latest remark read whole, and the playback controls take at most three rows. The one exception is morning 21420's last call, which with a narrow font can lose its last words at 992 to 995 pixels wide.
- Words are laid out for a narrow font. A machine that has none uses Liberation Sans or Arial at a smaller size, except in the key. The rules about words reading whole or staying clear don't cover fonts that are wider than Liberation Sans and Serif.

## Run the checks

    stet prove           # proves the claims
    stet test            # runs the tests
    stet test --scripts  # also runs the scripts in test/

Many of the tests need Chromium, on the PATH or at CHROME_PATH. The scripts need Python 3 as well. test/words.py also needs `fc-list` and three fonts: Liberation Sans, Liberation Serif and Liberation Sans Narrow. A change has to pass `stet prove --thorough` and `stet test --thorough --scripts`, which take about a quarter of an hour together.

## What's proved

These parts of the rules are proved for every morning. The proofs cover working out the answers. Asking for the right morning, minute and team, and turning the answers into pictures and words, are only tested.

- **The line.** The proofs cover one drinker at a time, the counting of minutes, who overtook whom and who drank last. Nobody holds two places.
- **The wings.** Their figures are the player's own at the end of a minute, and lie between those and the last minute's during it. The formula for their size gives every minute the same area, to within rounding, up to the full 180.
- **Show team.** The rule for who's drawn is proved.
- **The commentary.** Every event that's picked really happened in that minute, and blinks are numbered in order. It always picks the start of a drink or a blink, a drinker's departure, and the result, which has every champion in the roster's order. Unless a blink starts, it also picks the minute's biggest overtaking, or else an arrival. A lull can only go to whoever in line has waited longest without a drink. That no arrival is missed is only tested.
- **The replays.** Everyone who's in line at any time from 7:01 has a big moment, with the true minute, places and rivals. It's an overtaking if they've been in one so far, and it's only from the future to preview their first minute in line. That it's their most dramatic is only tested.
- **The tables.** The standings, the teams and the league table list each entry once, in order, and a team has just its own players, best first. Teams' sums, every rank and whether it's shared are proved too, and so are the morning's leading players and the season's leading players and teams. That a table keeps equals in the roster's order is only tested.
- **The season.** Each morning's points are proved, and nobody earns less than someone of their style who did no better. A season depends only on the morning's number and the minute, and counts each round so far once. A team's rounds add up to its total, but adding up one player's rounds is only tested.

The rules that blinks reorder the line, and that queue jumpers and most patient souls end up lopsided, are **checked as each morning is made**. About one morning in five falls short, and another is played in its place. It's proved that no queue jumper gets past that check the wrong way round. The other two checks are only tested, and so is that a good morning is always found.

## What's only tested

Every other rule is only tested, including all that's drawn.

- An *audit* reads the page back after each step of several sessions, and compares it with a *plain count* of who stood where. The commentary and the prizes are compared with that count too, even on nonsensical mornings.
- Chromium measures every wing against the key, in each formation, paused and in play. Covering is checked with wings held still, in every place in line and on the fullest shells.
- Team colors are read from the markup for all forty, and from painted pixels for one player in each team.
- Pointing, clicking, zooming and holding the slider are tried in random runs. Show team is compared with a tab that shows everyone. A test can't tap the browser's own list of teams, so it taps the choice and then sets it.
- The layout is tried at a range of widths and on the most crowded laps, both with a narrow font and without one.
- The first hundred mornings are checked to keep their lines and their figures.

## The code

The code is in site/src. The simulation decides only who stands where and when the eye is shut. A `Morning` records that and does the scoring, and everything on the page is read from it.

- rules/ has the morning, the season and what can be said about them, and chart/ has the geometry. Neither has any vars or views.
- broadcast.stet holds the morning and the time, and spotlight.stet holds whom the viewer is interested in. views/ draws them, and views/presses.stet has all that happens between a press on the picture and a click.
- A file's tests are beside it. narrow_windows.tests and team_colors.tests cover the whole page, and viewer.tests has the helpers that page tests share. The scripts in test/ drive Chromium for what page tests can't do.
- The plain count is in rules/samples.tests. The audit is in audit.tests, and should learn about any figure that's added to the page. Those two and the spec functions look like copies of the code that they check. Keep them apart from it, or one slip would change both.

The page uses Stet's look, icons, tabs, combobox, shortcuts, data_table and zoomable. It leaves out these parts, where they might seem to fit:

- A card isn't a dialog or a hover card from tooltips, since it would chase a moving butterfly or cover the ribbons that it explains.
- The standings and the league table aren't a data_table, since they're formations of the butterflies themselves.
- A refusal isn't one of toasts, since it has to stay, and mustn't cover the picture.
- Show team is a plain select and not the one in menus, since its options need no markup and a phone has its own picker.
- A wide window doesn't use zoomable, since the whole picture can be read there.
