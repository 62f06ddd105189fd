// Makes up a morning from a seed. This only decides who stands where and when the turtle blinks.
// The Morning does the scoring.
import random { Rng }
import ./line { Line, overtaken_by }
import ./morning { Morning, full_time }
import ./roster { Player, Style, everyone, profile }

// The riverbank has room for this many. Latecomers stay in the reeds until there's a place.
pub const longest_line = 24
const opening_line = 21
const blink_minutes = 2

// How many minutes of drinking it takes to satisfy a player, at the least and at the most.
table appetite(style: Style) -> (Int, Int) {
  :jumper    => (11, 17)
  :sneak     => (3, 5)
  :scrambler => (2, 4)
  :patient   => (1, 3)
}

// In a scramble, each place is pushed back by a random amount up to this.
table clumsiness(style: Style) -> Int {
  :jumper    => 9
  :scrambler => 16
  :sneak     => 22
  :patient   => 26
}

data Arrival { player: Player, minute: Int }

type Riverbank { rng: Rng, line: Line, arrivals: List<Arrival>, thirst: List<Int> }

// About one morning in five is a dud, and another is played in its place.
pub fn simulate_morning(seed: Int) -> Morning {
  claim result.frames.size == full_time + 1

  // Nobody who's billed as a queue jumper ends up with a patient loser's wings.
  claim every player in everyone() {
    tally = result.frames[full_time].tallies[player]
    profile(player).style != :jumper or tally.drank > tally.waited
  }

  var rng = random.new(seed)
  loop {
    var bank = Riverbank(rng)
    morning = bank.play_morning()
    if is_lopsided_both_ways(morning) and every_blink_tangles(morning) { return morning }
    rng = bank.rng
  }
}

fn is_lopsided_both_ways(morning: Morning) -> Bool {
  tallies = morning.frames[full_time].tallies
  jumpers = everyone().filter(is_jumper)
  patient = everyone().filter(player => profile(player).style == :patient)
  jumpers.all(player => tallies[player].drank > tallies[player].waited)
    and 2 * patient.count(player => tallies[player].waited > tallies[player].drank) > patient.size
}

fn every_blink_tangles(morning: Morning) -> Bool {
  morning.blinks_until(full_time).all(minute => {
    (before, after) = (morning.frame_before(minute).line, morning.frames[minute].line)
    after.players.any(player => not overtaken_by(player, before, after).is_empty())
  })
}

fn Riverbank.play_morning(edit self) -> Morning {
  var morning = Morning(@line)
  blinks = plan_blinks(edit @rng)
  for minute in 1..=full_time {
    is_blinking = blinks.any(start => start <= minute < start + blink_minutes)
    @dismiss_if_satisfied()
    if is_blinking { @scramble() } else if not @admit(minute) { @jostle() }

    morning.record(@line, if is_blinking { :shut } else { :open })
    if morning.frames[minute].drinker() is some(drinker) { @thirst[drinker] -= 1 }
  }

  morning
}

fn Riverbank.new(take rng: Rng) -> Riverbank {
  var players = everyone(), thirst = List<Int>()
  for player in players {
    (least, most) = appetite(profile(player).style)
    thirst.push(least + rng.below(most - least + 1))
  }

  rng.shuffle(edit players)
  regulars = players.filter(player => not is_jumper(player))
  var arrivals = spread_out(players.filter(is_jumper), edit rng)
  arrivals.append(spread_out(regulars[opening_line..], edit rng))
  Riverbank { rng, line: Line.of(regulars[..opening_line]), arrivals, thirst }
}

fn is_jumper(player: Player) -> Bool { profile(player).style == :jumper }

// Arrivals stop early enough for the last of them to get into the game.
fn spread_out(players: [Player], edit rng: Rng) -> List<Arrival> {
  var arrivals = List<Arrival>()
  for i, player in players {
    minute = 5 + i * (full_time - 20) / players.size + rng.below(6)
    arrivals.push(Arrival { player, minute })
  }

  arrivals
}

fn plan_blinks(edit rng: Rng) -> List<Int> {
  var blinks = List<Int>(), minute = 14 + rng.below(6)
  while minute < full_time - 5 {
    blinks.push(minute)
    minute += 15 + rng.below(12)
  }

  blinks
}

fn Riverbank.dismiss_if_satisfied(edit self) {
  if @line.players.first() is some(front) and @thirst[front] == 0 { @line.dismiss_front() }
}

// Lets in at most one player who's due, and returns whether it did.
fn Riverbank.admit(edit self, minute: Int) -> Bool {
  if @line.size() >= longest_line { return false }
  due = @arrivals.find_where(arrival => arrival.minute <= minute) else return false
  player = @arrivals.remove(due).player
  @line.join(player, if is_jumper(player) { @opening_for_jumper() } else { @line.size() })
  true
}

// Jumpers go straight to second place, though they do queue behind one another.
fn Riverbank.opening_for_jumper(self) -> Size {
  var place = min(1, @line.size())
  while place < @line.size() and is_jumper(@line.players[place]) { place += 1 }
  place
}

// At most one player makes a move in a minute, so that the commentary can call each one.
fn Riverbank.jostle(edit self) {
  for place in 2..@line.size() {
    style = profile(@line.players[place]).style
    if style == :jumper and @opening_for_jumper() < place {
      @line.move(place, @opening_for_jumper())
      return
    }

    if style == :sneak and @rng.chance(0.04) {
      @line.move(place, max(1, place - 1 - @rng.below(3)))
      return
    }
  }
}

fn Riverbank.scramble(edit self) {
  var landings = List<(Int, Player)>()
  for place, player in @line.players {
    landings.push((place / 3 + @rng.below(clumsiness(profile(player).style)), player))
  }

  landings.sort_by(landing => landing.0)
  @line = Line.of(landings.map(landing => landing.1))
}
