// The forty players and their five teams. Every name and species is invented.

pub const field_size = 40
pub const turtle_name = "Dolores"

// A player is known everywhere by their position in the roster.
pub type Player = Int where 0 <= it < field_size

pub table Team | title: Str         | species: Str        | color: Literal {
  bandits      | "Ember Bandits"    | "Ignis impudens"    | "#ff8542"
  saints       | "Azure Saints"     | "Caerulea patiens"  | "#4cc3ff"
  chancers     | "Sulphur Chancers" | "Flava fortuita"    | "#ffdf4f"
  nudgers      | "Orchid Nudgers"   | "Rosea cubitalis"   | "#ff74c3"
  rovers       | "Verdigris Rovers" | "Viridis distracta" | "#62eab0"
}

pub table Style | title: Str {
  jumper        | "Queue jumper"
  sneak         | "Sneak"
  scrambler     | "Blink specialist"
  patient       | "Patient soul"
}

pub data Profile { name: Text, team: Team, style: Style, note: Text }

const profiles: List<Profile> = [
  signing("Zip Malone", :bandits, :jumper, "Has heard of queues."),
  signing("Vin Sidle", :bandits, :jumper, "Is only asking a quick question."),
  signing("Lady Barge", :bandits, :jumper, "Has a friend at the front. Always."),
  signing("Cinders", :bandits, :sneak, "Must be home by noon."),
  signing("Scorch", :bandits, :scrambler, "Trains in a wind tunnel."),
  signing("Paprika", :bandits, :sneak, "Two bookings as a caterpillar."),
  signing("Flint", :bandits, :scrambler, "Left the chrysalis a day early."),
  signing("Honest Ed", :bandits, :patient, "Signed through a clerical error."),
  signing("Prudence", :saints, :patient, "Brought a book."),
  signing("Afteryou", :saints, :patient, "Once held a door for a whole summer."),
  signing("Old Cobalt", :saints, :patient, "A veteran, at nineteen days."),
  signing("Sister Sky", :saints, :patient, "Believes that salt comes from within."),
  signing("Godot", :saints, :patient, "Now knows how it feels."),
  signing("Bluebell", :saints, :scrambler, "Apologizes all the way past."),
  signing("Deacon", :saints, :sneak, "Moves in mysterious ways."),
  signing("Lucy Fur", :saints, :jumper, "Fell from grace, and landed first."),
  signing("Lucky Dip", :chancers, :jumper, "Has never seen the back of anything."),
  signing("Custard", :chancers, :scrambler, "Thickens under pressure."),
  signing("Dijon", :chancers, :scrambler, "Keen."),
  signing("Sal Tine", :chancers, :scrambler, "Born for this."),
  signing("Marge", :chancers, :patient, "Not, technically, a butterfly."),
  signing("Zest", :chancers, :sneak, "Still bitter about last season."),
  signing("Yolko", :chancers, :scrambler, "At her best in a scramble."),
  signing("Brimstone", :chancers, :patient, "All of the smell, none of the fire."),
  signing("Elbows", :nudgers, :jumper, "Has six, and uses them all."),
  signing("Pardon Mimi", :nudgers, :sneak, "Was standing here before, actually."),
  signing("Inchy", :nudgers, :sneak, "Kept the caterpillar's technique."),
  signing("Fuchsia", :nudgers, :sneak, "The most misspelled name in the game."),
  signing("Blush", :nudgers, :patient, "Too embarrassed to complain."),
  signing("Tiptoe", :nudgers, :sneak, "Tastes victory with her feet."),
  signing("Rhubarb", :nudgers, :scrambler, "Inclined to crumble."),
  signing("Wallflower", :nudgers, :patient, "Is often pollinated by mistake."),
  signing("Wrong Way", :rovers, :jumper, "Thought that this was the back."),
  signing("Moss", :rovers, :patient, "Gathers, mostly."),
  signing("Julep", :rovers, :scrambler, "Better shaken."),
  signing("Dawdle", :rovers, :patient, "Is here for yesterday's turtle."),
  signing("Fern Gully", :rovers, :sneak, "Passes for a leaf, and then passes."),
  signing("Pickle", :rovers, :scrambler, "Hardly needs more brine."),
  signing("Lichen", :rovers, :patient, "Plays the very long game."),
  signing("Just Kevin", :rovers, :patient, "Saw a line and joined it."),
]

fn signing(name: Str, team: Team, style: Style, note: Str) -> Profile {
  Profile { name, team, style, note }
}

pub fn profile(player: Player) -> read Profile { profiles[player] }

pub fn name(player: Player) -> Str { profiles[player].name }

pub fn color(player: Player) -> Literal { profiles[player].team.color }

pub fn everyone() -> List<Player> {
  claim result.size == field_size and every i in 0..field_size { result[i] == i }

  var players = List<Player>()
  for player in 0..field_size { players.push(player) }
  players
}
