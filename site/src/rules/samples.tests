import ./line { Line }
import ./morning { Morning }

pub const zip = 0
pub const cinders = 3
pub const prudence = 8
pub const godot = 12
pub const kevin = 39

// A morning that's short enough to score by hand. At its end, in minutes waited and drunk, Prudence
// has 0 and 2, Zip 3 and 2, Cinders 6 and 1, Godot 7 and 0, and Kevin 1 and 0.
pub fn short_morning() -> Morning {
  var morning = Morning(Line.of([prudence, godot, cinders]))
  morning.record(Line.of([prudence, godot, cinders]), :open)
  morning.record(Line.of([prudence, zip, godot, cinders]), :open)  // Zip cuts in.
  morning.record(Line.of([zip, cinders, godot]), :open)  // Prudence leaves, and Cinders sneaks up.
  morning.record(Line.of([godot, cinders, zip]), :shut)
  morning.record(Line.of([zip, cinders, godot]), :shut)
  morning.record(Line.of([zip, cinders, godot]), :open)
  morning.record(Line.of([cinders, godot, kevin]), :open)  // Zip leaves, and Kevin joins.
  morning
}
