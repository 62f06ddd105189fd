// The league's points. A season is five mornings, and each one is scored from its own record.
import ./morning { Frame, Morning, full_time }
import ./rank { rank_among }
import ./roster { Player, everyone, field_size, profile }
import ./simulation { simulate_morning }
import ./standings { is_no_worse, score }

pub const rounds_in_a_season = 5
pub const last_morning = 100000

pub type MorningNumber = Int where 1 <= it <= last_morning

pub const no_such_morning = "Mornings run from 1 to {last_morning}."

// Reads what was typed, or what an address has.
pub fn parse_morning(text: Str) -> MorningNumber? {
  MorningNumber.of(try text.trim().parse_digits(10))
}

spec fn rivals_ahead(frame: Frame, player: Player) -> Int {
  everyone().count(
    other => profile(other).style == profile(player).style
      and not is_no_worse(frame.tallies[player], frame.tallies[other])
  )
}

// What a morning is worth to a player, as it stands.
pub fn points_in(frame: Frame, player: Player) -> Int {
  spec ahead = rivals_ahead(frame, player)
  claim result == if frame.tallies[player].drank == 0 or ahead > 2 { 0 } else { 5 - 2 * ahead }

  if frame.tallies[player].drank == 0 { return 0 }
  rivals = everyone().filter(other => profile(other).style == profile(player).style)
  match rank_among(rivals, player, each => score(frame.tallies[each])).number {
    1 => 5
    2 => 3
    3 => 1
    else => 0
  }
}

// Nobody earns less than a player of their style who did no better, so equals earn the same.
pub proof fn doing_better_never_costs_points(frame: Frame, one: Player, other: Player) {
  require profile(one).style == profile(other).style
  require is_no_worse(frame.tallies[one], frame.tallies[other])
  claim points_in(frame, one) >= points_in(frame, other)
}

// Everyone's points from one morning, in the roster's order.
pub type Round = List<Int> where it.size == field_size

fn scored(frame: Frame) -> Round {
  claim every player: Player { result[player] == points_in(frame, player) }

  everyone().map(player => points_in(frame, player))
}

// A season as it stands. It has the rounds so far, of which the last may still be under way.
pub data Season { number: Int, rounds: List<Round> }

// A morning, with the points from the rounds before it. It's made from the morning's number alone,
// so it can't matter what the viewer has watched.
pub type Matchday {
  pub readonly number: MorningNumber,
  pub readonly morning: Morning,
  earlier_rounds: List<Round>,
}
  claim @morning == simulate_morning(@number)
  claim @earlier_rounds.size == (@number - 1) % rounds_in_a_season
  claim every i, round in @earlier_rounds {
    round == scored(simulate_morning(@number - @earlier_rounds.size + i).frames[full_time])
  }

pub fn Matchday.new(number: MorningNumber) -> Matchday {
  claim result.number == number

  opening = number - (number - 1) % rounds_in_a_season
  var earlier_rounds = List<Round>()
  for earlier in opening..number {
    earlier_rounds.push(scored(simulate_morning(earlier).frames[full_time]))
  }

  Matchday { number, morning: simulate_morning(number), earlier_rounds }
}

// The claims here and on `finished_season` write out the rules' 5 rounds and 180 minutes. If they
// used the code's constants, a slip in one of those would change them too, and still be proved.
pub fn Matchday.season_at(self, minute: Int) -> Season {
  // The rounds are the season's own mornings, once each, up to this one and no further.
  spec opening = 5 * result.number - 4
  claim 1 <= result.rounds.size <= 5 and opening + result.rounds.size - 1 == @number
  claim every i, round in result.rounds {
    if simulate_morning(opening + i) returns played {
      frame = played.frames[if opening + i < @number { 180 } else { minute }]
      every player: Player { round[player] == points_in(frame, player) }
    }
  }

  Season {
    number: (@number - 1) / rounds_in_a_season + 1,
    rounds: @earlier_rounds + [scored(@morning.frames[minute])],
  }
}

// The season at this morning's full time, if this is its last round.
pub fn Matchday.finished_season(self) -> Season? {
  claim result == if @number % 5 == 0 { some(@season_at(180)) } else { none }

  if @number % rounds_in_a_season == 0 { @season_at(full_time) } else { none }
}
