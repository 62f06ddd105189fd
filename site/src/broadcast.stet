// The state of the broadcast: which morning is on, and how far it has got.
import ./chart/playhead { Playhead }
import ./rules/simulation { simulate_morning }

pub var morning = simulate_morning(1)
pub var now = Playhead { minute: 60 }

pub live minute = @now.minute
pub live frame = @morning.frames[@minute]
