import ./morning { full_time }
import ./roster { everyone }
import ./samples { short_morning }
import ./simulation { simulate_morning }

test "the short morning is called as it happened" {
  expect commentary(short_morning()).map(remark => "{remark.minute} {remark.call}") == [
    "0 Good morning from the riverbank, where 3 are in line already.",
    "1 Prudence drinks without waiting at all.",
    "2 Zip Malone arrives and cuts in ahead of 2!",
    "3 Prudence leaves after 2 minutes of salt.",
    "3 Zip Malone drinks, after waiting 1 minute.",
    "3 Cinders gets past Godot.",
    "4 Dolores BLINKS! That's number 1, and the line is in the air!",
    "5 Zip Malone gets past Cinders and 1 other.",
    "6 Zip Malone is drinking again.",
    "7 Zip Malone leaves after 2 minutes of salt.",
    "7 Cinders drinks, after waiting 6 minutes.",
    "7 Just Kevin joins the line in 3rd.",
  ]
}

test "every arrival, first sip and blink is called exactly once" {
  morning = simulate_morning(each(1..=5))
  calls = commentary(morning).map(remark => remark.call)
  expect calls.count(said => said.contains("BLINKS")) == morning.blinks_until(full_time).size
  for player in everyone() {
    about = calls.filter_map(said => said.strip_prefix("{name(player)} ").map(rest => Text(rest)))
    expect about.count(said => said.starts_with("drinks"))
      == min(morning.frames[full_time].tallies[player].drank, 1)
    expect about.count(said => said.starts_with("joins") or said.starts_with("arrives"))
      == (if morning.frames[0].line.has(player) { 0 } else { 1 })
  }
}
