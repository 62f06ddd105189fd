// The record of one morning, a minute at a time. The wings, the ribbons, the standings and the
// commentary are all read from it, and none of them keeps a score of its own.
import ./line { Line }
import ./roster { Player, field_size }

// The morning runs from 7:00 to 10:00.
pub const full_time = 180
const opening_hour = 7

pub type Eye = open | shut
pub type Activity = drinking | waiting | resting

// Both figures are in minutes.
pub data Tally { waited: Int = 0, drank: Int = 0 }

// Who stood where during one minute, and everyone's tally once it was over. Minute 0 is the
// starting lineup, which is taken while the turtle is still asleep.
pub type Frame {
  pub readonly minute: Int,
  pub readonly line: Line,
  pub readonly eye: Eye,
  pub readonly tallies: List<Tally>,
}
  claim @tallies.size == field_size and @minute >= 0
  // Nobody is credited with more time than has passed.
  claim every tally in @tallies {
    tally.waited >= 0 and tally.drank >= 0 and tally.waited + tally.drank <= @minute
  }
  // There's one eye, so the whole field together can't have drunk for longer than that either.
  claim @tallies.sum(tally => tally.drank) <= @minute

pub fn Frame.drinker(self) -> Player? {
  if @eye == :open { @line.players.first() } else { none }
}

pub fn Frame.activity(self, player: Player) -> Activity {
  claim (result == :drinking) == (@eye == :open and @line.place_of(player) == some(0))
  claim (result == :resting) == not @line.players.has(player)

  if @drinker() == player { :drinking } else if @line.has(player) { :waiting } else { :resting }
}

pub fn Frame.has_arrived(self, player: Player) -> Bool {
  @line.has(player) or @tallies[player] != Tally {}
}

// A minute adds to the figure for what each player was doing, and to no other.
spec fn follows(before: Frame, after: Frame) -> Bool {
  every player in 0..field_size {
    after.tallies[player].waited - before.tallies[player].waited
        == (if after.activity(player) == :waiting { 1 } else { 0 })
      and after.tallies[player].drank - before.tallies[player].drank
        == (if after.activity(player) == :drinking { 1 } else { 0 })
  }
}

fn Frame.next(self, line: Line, eye: Eye) -> Frame {
  claim result.minute == @minute + 1 and result.line == line and result.eye == eye
  claim follows(self, result)

  drinker = Frame { ..self, line, eye }.drinker()
  var tallies = copy @tallies
  for player in 0..field_size {
    if line.has(player) and drinker != player { tallies[player].waited += 1 }
  }

  if drinker is some(player) { tallies[player].drank += 1 }
  Frame { minute: @minute + 1, line, eye, tallies }
}

pub type Morning { pub readonly frames: List<Frame> }
  claim @frames.size > 0 and every minute in 0..@frames.size { @frames[minute].minute == minute }
  claim every minute in 1..@frames.size { follows(@frames[minute - 1], @frames[minute]) }

pub fn Morning.new(lineup: Line) -> Morning {
  tallies = List.filled(field_size, Tally {})
  Morning { frames: [Frame { minute: 0, line: lineup, eye: :shut, tallies }] }
}

// The caller says only who stood where, so it has no way to get a tally wrong.
pub fn Morning.record(edit self, line: Line, eye: Eye) {
  claim @frames.size == old @frames.size + 1 and @frames[..old @frames.size] == old @frames
  claim @frames[old @frames.size].line == line and @frames[old @frames.size].eye == eye

  @frames.push(@frames[@frames.size - 1].next(line, eye))
}

pub proof fn one_drinks_at_a_time(morning: Morning, minute: Int, one: Player, other: Player) {
  require 1 <= minute < morning.frames.size and one != other

  spec (before, after) = (morning.frames[minute - 1].tallies, morning.frames[minute].tallies)
  claim after[one].drank == before[one].drank or after[other].drank == before[other].drank
}

// The lineup has no frame before it, and stands in for its own.
pub fn Morning.frame_before(self, minute: Int) -> read Frame {
  claim identical(result, @frames[if minute > 0 { minute - 1 } else { 0 }])

  @frames[max(minute - 1, 0)]
}

// The places that a player moved from and to in a minute, if they were in line for it. A newcomer
// starts from just behind the back.
pub fn Morning.move_of(self, player: Player, minute: Int) -> (Int, Int)? {
  spec was = @frame_before(minute).line.players
  spec now = @frames[minute].line.players
  claim (result is none) == not now.has(player)
  claim if result is some((start, end)) {
    now.get(end) == player
      and (if was.has(player) { was.get(start) == player } else { start == was.size })
  }

  to = try @frames[minute].line.place_of(player)
  before = @frame_before(minute).line
  (before.place_of(player) else before.size(), to)
}

// Whether a player's figure for drinking went up in a minute.
spec fn drank_in(morning: Morning, minute: Int, player: Player) -> Bool {
  morning.frames[minute].tallies[player].drank > morning.frames[minute - 1].tallies[player].drank
}

// Whoever drank most recently, up to and including `minute`.
pub fn Morning.last_drinker(self, minute: Int) -> Player? {
  require 0 <= minute < @frames.size
  claim if result is some(player) {
    any sip in 1..=minute {
      drank_in(self, sip, player) and every later in sip + 1..=minute {
        every other: Player { not drank_in(self, later, other) }
      }
    }
  }

  // It's never nobody once somebody has had a drop.
  claim if result is none {
    every player: Player { @frames[minute].tallies[player].drank == 0 }
  }

  for earlier in reverse 1..=minute {
    invariant every player: Player {
      @frames[earlier].tallies[player].drank == @frames[minute].tallies[player].drank
    }

    if @frames[earlier].drinker() is some(player) { return player }
  }

  none
}

pub fn Morning.blink_begins(self, minute: Int) -> Bool {
  @frames[minute].eye == :shut and @frame_before(minute).eye == :open
}

// The last minute so far of the blink that began at `start`.
pub fn Morning.blink_end(self, start: Int, now: Int) -> Int {
  require 0 <= start <= now < @frames.size
  claim start <= result <= now and every at in start + 1..=result { @frames[at].eye == :shut }
  claim result == now or @frames[result + 1].eye == :open

  var end = start
  while end < now and @frames[end + 1].eye == :shut { end += 1 }
  end
}

// The first minute of each blink, up to and including `minute`.
pub spec fn blinks_in(morning: Morning, minute: Int) -> [Int] {
  range_list(0, minute + 1).filter(
    at => at > 0 and morning.frames[at - 1].eye == :open and morning.frames[at].eye == :shut
  )
}

pub fn Morning.blinks_until(self, minute: Int) -> List<Int> {
  claim result == blinks_in(self, minute)

  var blinks = List<Int>()
  for earlier in 0..=minute {
    if @blink_begins(earlier) { blinks.push(earlier) }
  }

  blinks
}

pub fn time_of_day(minute: Int) -> Text {
  "{opening_hour + minute / 60}:{(minute % 60).zero_pad(2)}"
}
