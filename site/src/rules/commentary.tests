import ./roster { everyone }
import ./samples {
  Regular, Scene, counted_blinks, counted_champions, counted_tally, is_drinking, left_behind,
  odd_morning, short_morning,
}
import ./season { Matchday }
import ./simulation { simulate_morning }

test "the short morning is called as it happened" {
  expect commentary(short_morning()).map(remark => "{remark.minute} {remark.call}") == [
    "0 Good morning from the riverbank, where 3 are in line already.",
    "1 Prudence drinks without waiting at all.",
    "2 Zip Malone arrives and cuts in ahead of 2!",
    "3 Prudence leaves after 2 minutes of salt.",
    "3 Zip Malone drinks, after waiting 1 minute.",
    "3 Cinders gets past Godot.",
    "4 Dolores BLINKS! That's number 1, and the line is in the air!",
    "5 Zip Malone gets past Cinders and 1 other.",
    "6 Zip Malone is drinking again.",
    "7 Zip Malone leaves after 2 minutes of salt.",
    "7 Cinders drinks, after waiting 6 minutes.",
    "7 Just Kevin joins the line in 3rd.",
  ]
}

test "every arrival, first sip and blink is called exactly once" {
  morning = simulate_morning(each(1..=5))
  calls = commentary(morning).map(remark => remark.call)
  expect calls.count(said => said.contains("BLINKS")) == morning.blinks_until(full_time).size
  for player in everyone() {
    about = calls.filter_map(said => said.strip_prefix("{name(player)} ").map(rest => Text(rest)))
    expect about.count(said => said.starts_with("drinks"))
      == min(morning.frames[full_time].tallies[player].drank, 1)
    expect about.count(said => said.starts_with("joins") or said.starts_with("arrives"))
      == (if morning.frames[0].line.has(player) { 0 } else { 1 })
  }
}

fn spelled(count: Int) -> Text {
  if count == 1 { "1 minute" } else { "{count} minutes" }
}

// All that could truthfully be said about a player in a minute.
fn truths(morning: Morning, minute: Int, player: Player) -> List<Text> {
  (who, tally) = (name(player), counted_tally(morning, minute, player))
  (waited, drank) = (spelled(tally.waited), spelled(tally.drank))
  var said = List<Text>()
  if minute == full_time and counted_champions(morning, full_time) == [player] {
    said.push("Full time! {who} wins, with {drank} of salt.")
  }

  was_drinking = is_drinking(morning, minute - 1, player)
  place = morning.frames[minute].line.players.find(player) else {
    if was_drinking { said.push("{who} leaves after {drank} of salt.") }
    return said
  }

  if tally.drank == 0 { said.push("{who} has waited {waited} without a drop.") }
  if is_drinking(morning, minute, player) and not was_drinking {
    if tally.drank > 1 { said.push("{who} is drinking again.") }
    if tally.drank == 1 { said.push("{who} drinks, after waiting {waited}.") }
    if tally.waited == 0 { said.push("{who} drinks without waiting at all.") }
  }

  passed = left_behind(morning, minute, player)
  match (morning.frames[minute - 1].line.players.has(player), passed.size) {
    (false, 0) => said.push("{who} joins the line in {ordinal(place + 1)}.")
    (false, count) => said.push("{who} arrives and cuts in ahead of {count}!")
    (true, 0) => {}
    (true, 1) => said.push("{who} gets past {name(passed[0])}.")
    (true, 2) => said.push("{who} gets past {name(passed[0])} and 1 other.")
    (true, count) => said.push("{who} gets past {name(passed[0])} and {count - 1} others.")
  }

  said
}

fn expect_nothing_but_the_truth(morning: Morning) {
  remarks = commentary(morning)
  expect remarks[0].call.contains("where {morning.frames[0].line.players.size} are in line")
  for remark in remarks[1..] {
    if remark.subject is some(player) {
      expect truths(morning, remark.minute, player).has(remark.call)
    } else if remark.call.starts_with("Full time!") {
      champions = counted_champions(morning, full_time)
      names = champions.map(player => Text(name(player)))
      drank = spelled(counted_tally(morning, full_time, champions[0]).drank)
      expect remark.minute == full_time and champions.size > 1
      expect remark.call.replace(" and ", ", ")
        == "Full time! {names.join(", ")} share the title, with {drank} of salt each."
    } else {
      blinks = counted_blinks(morning, remark.minute)
      expect blinks.last() == remark.minute
      expect remark.call.starts_with("Dolores BLINKS! That's number {blinks.size},")
    }
  }
}

test "every name and figure that's called in a morning is true" (seed: u16) {
  expect_nothing_but_the_truth(simulate_morning(seed))
}

test "the calls are true even of a morning that makes no sense" (scenes: [Scene]) {
  expect_nothing_but_the_truth(odd_morning(scenes))
}

test "a lull goes to the longest wait, which for a latecomer isn't the time on the clock" {
  lines: List<List<Regular>> =
    List.filled(4, [0]) + List.filled(5, [0, 1]) + List.filled(5, [0, 2, 1])
  morning = odd_morning(lines.map(regulars => Scene { regulars, eye: :open }))
  expect commentary(morning).last()?.call == "Honest Ed has waited 10 minutes without a drop."
}

test "the last word is the winner" {
  expect commentary(simulate_morning(1)).last()?.call
    == "Full time! Lucy Fur wins, with 17 minutes of salt."
}

test "the last word on a dead heat names everyone in it" {
  expect commentary(simulate_morning(7)).last()?.call
    == "Full time! Elbows and Wrong Way share the title, with 16 minutes of salt each."
  expect commentary(simulate_morning(69)).last()?.call
    == "Full time! Zip Malone, Lucky Dip and Elbows share the title, with 17 minutes of salt each."
}

test "the result is that at full time, even in a record that runs on and changes its leader" {
  scenes = List.filled(full_time - 1, Scene { regulars: [], eye: :open })
    + [Scene { regulars: [0], eye: :open }, Scene { regulars: [1], eye: :open }]
  expect_nothing_but_the_truth(odd_morning(scenes))
}

fn last_calls(number: Int) -> List<Text> {
  matchday = Matchday(number)
  remarks = commentary(matchday.morning, finished: matchday.finished_season())
  remarks[remarks.size - 2..].map(remark => "{remark.minute} {remark.call}")
}

test "the call before the last names a season's champions, however many share it" {
  (number, said) = each(
    (5, "Azure Saints win season 1, with 62 points."),
    (40, "Orchid Nudgers and Verdigris Rovers share season 8, with 43 points each."),
    (100000, "Orchid Nudgers win season 20000, with 51 points."),
  )
  expect last_calls(number)[0] == "180 {said}"
  expect last_calls(number)[1].starts_with("180 Full time!")
}

test "four champions are called in the roster's order" {
  expect last_calls(5385)[0]
    .starts_with("180 Ember Bandits, Azure Saints, Orchid Nudgers and Verdigris Rovers share ")
}

test "a season adds one call to its fifth round, and none to the others" {
  number = each(6..=11)
  matchday = Matchday(number)
  plain = commentary(matchday.morning).map(remark => remark.call)
  calls = commentary(matchday.morning, finished: matchday.finished_season()).map(each => each.call)
  expect calls.size - plain.size == (if number == 10 { 1 } else { 0 })
  expect calls.filter(said => not said.contains(" season ")) == plain
}
