import ./line { Line }
import ./morning { Eye, Morning, Tally }
import ./roster { Player, everyone, profile }
import ./simulation { simulate_morning }
import ./wording { ordinal }

// The players whom the tests pick out.
pub const zip = 0
pub const vin = 1
pub const lady_barge = 2
pub const cinders = 3
pub const paprika = 5
pub const prudence = 8
pub const afteryou = 9
pub const sister_sky = 11
pub const godot = 12
pub const lucy = 15
pub const yolko = 22
pub const elbows = 24
pub const mimi = 25
pub const inchy = 26
pub const tiptoe = 29
pub const wallflower = 31
pub const moss = 33
pub const julep = 34
pub const fern_gully = 36
pub const lichen = 38
pub const kevin = 39

// A morning that's short enough to score by hand. At its end, in minutes waited and drunk, Prudence
// has 0 and 2, Zip 3 and 2, Cinders 6 and 1, Godot 7 and 0, and Kevin 1 and 0.
pub fn short_morning() -> Morning {
  var morning = Morning(Line.of([prudence, godot, cinders]))
  morning.record(Line.of([prudence, godot, cinders]), :open)
  morning.record(Line.of([prudence, zip, godot, cinders]), :open)  // Zip cuts in.
  morning.record(Line.of([zip, cinders, godot]), :open)  // Prudence leaves, and Cinders sneaks up.
  morning.record(Line.of([godot, cinders, zip]), :shut)
  morning.record(Line.of([zip, cinders, godot]), :shut)
  morning.record(Line.of([zip, cinders, godot]), :open)
  morning.record(Line.of([cinders, godot, kevin]), :open)  // Zip leaves, and Kevin joins.
  morning
}

// With so few players, generated lines often share them.
pub type Regular = Int where 0 <= it < 6
pub data Scene { regulars: List<Regular>, eye: Eye }

// A morning that the simulation would never make, with empty lines, crowds that arrive at once and
// players who come back. Its players are spread over all five teams.
pub fn odd_morning(scenes: [Scene]) -> Morning {
  var morning = Morning(Line.of([zip]))
  for scene in scenes {
    morning.record(Line.of(scene.regulars.map(regular => Player(7 * regular))), scene.eye)
  }

  morning
}

// The rest of this file is a plain model, which reads only who stood where and the eye.

pub fn is_drinking(morning: Morning, minute: Int, player: Player) -> Bool {
  frame = morning.frames[minute]
  frame.eye == :open and frame.line.players.first() == player
}

pub fn counted_tally(morning: Morning, minute: Int, player: Player) -> Tally {
  var tally = Tally {}
  for past in 1..=minute {
    if is_drinking(morning, past, player) {
      tally.drank += 1
    } else if morning.frames[past].line.players.has(player) {
      tally.waited += 1
    }
  }

  tally
}

pub fn counted_last_drinker(morning: Morning, minute: Int) -> Player? {
  var last: Player? = none
  for past in 1..=minute {
    for player in everyone() {
      if is_drinking(morning, past, player) { last = player }
    }
  }

  last
}

fn number_ahead(tally: Tally, field: [Tally]) -> Int {
  field.count(other => (other.drank, other.waited) > (tally.drank, tally.waited))
}

// `field` has every player's tally, or every team's, including this one.
pub fn rank_on_a_board(tally: Tally, field: [Tally]) -> Text {
  mark = if field.count(other => other == tally) > 1 { "=" } else { "" }
  "{mark}{number_ahead(tally, field) + 1}"
}

pub fn rank_on_a_card(tally: Tally, field: [Tally]) -> Text {
  mark = if field.count(other => other == tally) > 1 { "joint " } else { "" }
  "{mark}{ordinal(number_ahead(tally, field) + 1)}"
}

// Those who have nobody ahead of them after a minute, in the roster's order.
pub fn counted_champions(morning: Morning, minute: Int) -> List<Player> {
  tallies = everyone().map(player => counted_tally(morning, minute, player))
  everyone().filter(player => number_ahead(tallies[player], tallies) == 0)
}

pub fn counted_blinks(morning: Morning, minute: Int) -> List<Int> {
  morning.frames[1..minute + 1]
    .filter(frame => frame.eye == :shut and morning.frames[frame.minute - 1].eye == :open)
    .map(frame => frame.minute)
}

// Those who were in front of a player a minute ago, and are now behind.
pub fn left_behind(morning: Morning, minute: Int, player: Player) -> List<Player> {
  (before, after) = (morning.frames[minute - 1].line.players, morning.frames[minute].line.players)
  place = after.find(player) else return []
  in_front = before[..(before.find(player) else before.size)]
  after[place + 1..].filter(other => in_front.has(other))
}

// Everyone's league points from one morning, after one of its minutes.
pub fn counted_points(morning: Morning, minute: Int) -> List<Int> {
  tallies = everyone().map(player => counted_tally(morning, minute, player))
  everyone().map(player => {
    rivals = everyone().filter(other => profile(other).style == profile(player).style)
    ahead = number_ahead(tallies[player], rivals.map(rival => tallies[rival]))
    if tallies[player].drank > 0 and ahead < 3 { [5, 3, 1][ahead] } else { 0 }
  })
}

// Everyone's points in each round so far, found by playing back to the start of the season.
pub fn counted_rounds(number: Int, minute: Int) -> List<List<Int>> {
  var rounds: List<List<Int>> = [counted_points(simulate_morning(number), minute)]
  var earlier = number - 1
  while earlier % 5 != 0 {
    rounds.insert(0, counted_points(simulate_morning(earlier), 180))
    earlier -= 1
  }

  rounds
}

// A rank by points is written as one by minutes is, and has no wait to break a tie.
pub fn as_tally(points: Int) -> Tally { Tally { drank: points } }
