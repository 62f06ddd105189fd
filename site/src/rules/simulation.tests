import codec
import sha256

test "a seed always gives the same morning, and another seed gives another" {
  expect simulate_morning(1) == simulate_morning(1)
  expect simulate_morning(1) != simulate_morning(2)
}

// Viewers know mornings by their numbers, so a change that alters any of them has to be deliberate.
test "the first hundred mornings keep their lines, their blinks and their figures" {
  var record = ""
  for number in 1..=100 {
    frames = simulate_morning(number).frames
    for frame in frames {
      record.add("{frame.eye.name} {frame.line.players.map(player => "{player}").join(" ")}\n")
    }

    for tally in frames[full_time].tallies { record.add("{tally.waited} {tally.drank}\n") }
  }

  expect codec.hex(sha256.sha256(record))[..16] == "f8117eeb072f00e6"
}

test "all forty get into the game, and the line fits the riverbank" (seed: u16) {
  frames = simulate_morning(seed).frames
  expect frames.size == full_time + 1
  expect everyone().all(player => frames[full_time].has_arrived(player))
  expect frames.all(frame => frame.line.size() <= longest_line)
}

test "nobody leaves the line except from a drink, and nobody comes back" (seed: u16) {
  frames = simulate_morning(seed).frames
  for minute in 1..=full_time {
    (before, after) = (frames[minute - 1], frames[minute])
    expect before.line.players.all(player => after.line.has(player) or before.drinker() == player)
    expect after.line.players.all(
      player => before.line.has(player) or not before.has_arrived(player)
    )
  }
}

test "every blink reorders the line" (seed: u16) { expect_tangles(simulate_morning(seed)) }

test "queue jumpers and patient souls end up lopsided in opposite directions" (seed: u16) {
  expect_opposite_leans(simulate_morning(seed))
}

test "the rare seeds whose first morning is a dud keep those two rules as well" {
  morning = simulate_morning(each(5129, 59591, 82351, 448163))
  expect_tangles(morning)
  expect_opposite_leans(morning)
}

test "no queue jumper ends morning 10 with the wings of a patient loser" {
  tallies = simulate_morning(10).frames[full_time].tallies
  jumpers = everyone().filter(is_jumper).map(player => tallies[player])
  expect jumpers.filter(tally => tally.waited >= tally.drank) == []
}

fn expect_tangles(morning: Morning) {
  blinks = morning.blinks_until(full_time)
  expect blinks.size >= 6
  for minute in blinks {
    after = morning.frames[minute].line
    expect after.players != morning.frames[minute - 1].line.players.filter(each => after.has(each))
  }
}

fn expect_opposite_leans(morning: Morning) {
  tallies = morning.frames[full_time].tallies
  (jumpers, patient) = (everyone().filter(is_jumper), everyone().filter(is_patient))
  expect jumpers.size > 0 and jumpers.all(player => tallies[player].drank > tallies[player].waited)
  expect patient.count(player => tallies[player].waited > tallies[player].drank) * 2 > patient.size
}

fn is_patient(player: Player) -> Bool { profile(player).style == :patient }
