// What's worth calling in a minute. Plays are found by comparing its frame with the one before, and
// the simulation has no say in them.
import ./line { overtaken_by }
import ./morning { Frame, Morning, blinks_in, full_time }
import ./roster { Player }
import ./standings { leaders }

pub type Play =
  | lineup
  | finish(player: Player)
  | blink(number: Int)
  | sip(player: Player)
  | join(player: Player, place: Int)
  | cut_in(player: Player, passed: Int)
  | overtake(player: Player, passed: List<Player>)
  | vigil(player: Player)
  | final_whistle(champions: List<Player>)

// What has to have happened for a play to be called.
spec fn really_happened(play: Play, before: Frame, after: Frame) -> Bool {
  match play {
    :lineup => after.minute == 0
    :finish(player) => before.activity(player) == :drinking and after.activity(player) == :resting
    :blink(_) => before.eye == :open and after.eye == :shut
    :sip(player) => before.activity(player) != :drinking and after.activity(player) == :drinking
    :join(player, place) => not before.line.has(player) and after.line.players.get(place) == player
    :cut_in(player, passed) => not before.line.has(player)
      and 0 < passed
      and passed == overtaken_by(player, before.line, after.line).size
    :overtake(player, passed) => before.line.has(player)
      and passed.size > 0
      and passed == overtaken_by(player, before.line, after.line)
    :vigil(player) => after.line.has(player)
      and after.tallies[player].drank == 0
      and every other in after.line.players {
        after.tallies[other].drank > 0
          or after.tallies[other].waited <= after.tallies[player].waited
      }
    :final_whistle(champions) => after.minute == full_time and champions == leaders(after)
  }
}

spec fn number_passed(play: Play) -> Int {
  match play {
    :cut_in(_, passed) => passed
    :overtake(_, passed) => passed.size
    else => 0
  }
}

pub fn plays_in(morning: Morning, minute: Int) -> List<Play> {
  require 0 <= minute < morning.frames.size
  claim every play in result {
    really_happened(play, morning.frame_before(minute), morning.frames[minute])
  }

  claim every play in result {
    if play is :blink(number) { number == blinks_in(morning, minute).size }
  }

  // No departure, sip or blink goes uncalled, and neither does the result.
  spec earlier = morning.frame_before(minute)
  spec later = morning.frames[minute]
  claim every player: Player {
    if really_happened(:finish(player), earlier, later) { result.has(:finish(player)) }
  }

  claim every player: Player {
    if really_happened(:sip(player), earlier, later) { result.has(:sip(player)) }
  }

  spec blink_begins = earlier.eye == :open and later.eye == :shut
  claim if blink_begins {
    any play in result { play is :blink(_) }
  }

  claim if minute == full_time { result.last() is some(:final_whistle(_)) }

  // Unless a blink begins, the biggest overtaking is called, or failing that an arrival.
  claim blink_begins or every player in later.line.players {
    passed = overtaken_by(player, earlier.line, later.line).size
    passed == 0 or any play in result { number_passed(play) >= passed }
  }

  claim blink_begins or every player in later.line.players {
    earlier.line.has(player)
      or any play in result { play is :join(_, _) or number_passed(play) > 0 }
  }

  if minute == 0 { return [:lineup] }
  (before, after) = (morning.frame_before(minute), morning.frames[minute])
  var plays = List<Play>()
  if before.drinker() is some(player) and not after.line.has(player) { plays.push(:finish(player)) }
  if morning.blink_begins(minute) { plays.push(:blink(morning.blinks_until(minute).size)) }
  if after.drinker() is some(player) and before.drinker() != player { plays.push(:sip(player)) }

  // A blink is left to speak for itself, and the scramble is called in its second minute.
  if not morning.blink_begins(minute) and best_move(before, after) is some(play) {
    plays.push(play)
  }

  if plays.is_empty() and minute % 14 == 0 and vigil(after) is some(play) { plays.push(play) }
  if minute == full_time { plays.push(:final_whistle(leaders(after))) }
  plays
}

fn best_move(before: Frame, after: Frame) -> Play? {
  claim if result is some(play) { really_happened(play, before, after) }

  mover =
    try after.line.players.max_by(player => overtaken_by(player, before.line, after.line).size)
  passed = overtaken_by(mover, before.line, after.line)
  if passed.is_empty() {
    place = try after.line.players.find_where(player => not before.line.has(player))
    return :join(after.line.players[place], place)
  }

  if before.line.has(mover) { :overtake(mover, passed) } else { :cut_in(mover, passed.size) }
}

// In a lull, the camera finds whoever has waited longest for nothing.
fn vigil(frame: Frame) -> Play? {
  dry = frame.line.players.filter(player => frame.tallies[player].drank == 0)
  :vigil(try dry.max_by(player => frame.tallies[player].waited))
}
