// The line for the turtle's eye, and what counts as overtaking in it.
import ./roster { Player }

// Place 0 is at the eye.
pub type Line { pub readonly players: List<Player> }
  // Nobody is in two places at once.
  claim every i in 0..@players.size {
    every j in 0..@players.size { i == j or @players[i] != @players[j] }
  }

pub fn Line.new() -> Line { Line { players: [] } }

pub fn Line.of(players: [Player]) -> Line {
  var line = Line()
  for player in players { line.join(player, line.size()) }
  line
}

pub fn Line.size(self) -> Size { @players.size }

pub fn Line.has(self, player: Player) -> Bool { @players.has(player) }

pub fn Line.place_of(self, player: Player) -> Size? { @players.find(player) }

// Someone who's in the line already stays where they are.
pub fn Line.join(edit self, player: Player, place: Size) {
  require place <= @players.size
  claim if old @has(player) {
    identical(self, old self)
  } else {
    @players == old @players[..place] + [player] + old @players[place..]
  }

  if not @has(player) { @players.insert(place, player) }
}

pub fn Line.dismiss_front(edit self) {
  require @players.size > 0
  claim @players == old @players[1..]

  _ = @players.remove(0)
}

// Moves one player to another place, and those in between shuffle along by one.
pub fn Line.move(edit self, from: Size, to: Size) {
  require from < @players.size and to < @players.size
  claim @players[to] == old @players[from]
  claim is_permutation(@players, old @players)

  player = @players.remove(from)
  @players.insert(to, player)
}

// Someone who's in the line is ahead of anyone who isn't.
fn Line.is_ahead(self, player: Player, other: Player) -> Bool {
  place = @place_of(player) else return false
  place < (@place_of(other) else @size())
}

// Those whom `player` got past between two lines, from the front backward. Cutting in from outside
// counts, and moving up because somebody left doesn't.
pub fn overtaken_by(player: Player, before: Line, after: Line) -> List<Player> {
  claim every other: Player {
    result.has(other)
      == (before.has(other)
        and not stands_before(before, player, other)
        and stands_before(after, player, other))
  }

  // Each is listed once, so the list can be counted.
  claim result == after.players.filter(other => result.has(other))

  after.players.filter(other => before.is_ahead(other, player) and after.is_ahead(player, other))
}

// Those who got past `player` between two lines, from the front backward.
pub fn overtakers_of(player: Player, before: Line, after: Line) -> List<Player> {
  claim every other: Player {
    result.has(other) == overtaken_by(other, before, after).has(player)
  }

  claim result == after.players.filter(other => result.has(other))

  if not after.has(player) { return [] }
  after.players.filter(other => before.is_ahead(player, other) and after.is_ahead(other, player))
}

spec fn stands_before(line: Line, first: Player, second: Player) -> Bool {
  any j in 0..line.players.size {
    line.players[j] == second and any i in 0..j { line.players[i] == first }
  }
}

// Nobody is accused of overtaking in a line that hasn't changed, or of passing their own overtaker.
pub proof fn nobody_is_falsely_accused(player: Player, other: Player, before: Line, after: Line) {
  claim not overtaken_by(player, before, before).has(other)
  claim not (overtaken_by(player, before, after).has(other)
    and overtaken_by(other, before, after).has(player))
}
