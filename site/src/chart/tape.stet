// The morning as it's played back. An ordinary minute takes one beat, and a blink or a big jump is
// slowed down so that there's time to see it.
import ../rules/line { overtaken_by }
import ../rules/morning { Morning }
import ./playhead { Playhead }

pub const beats_per_second = 1.1

// `ends` has the beat on which each minute ends.
pub type Tape { ends: List<F64> }

pub fn Tape.new(morning: Morning) -> Tape {
  var ends: List<F64> = [0.0]
  for minute in 1..morning.frames.size { ends.push(ends[minute - 1] + beats_for(morning, minute)) }
  Tape { ends }
}

fn beats_for(morning: Morning, minute: Int) -> F64 {
  if morning.frames[minute].eye == :shut { return 4.5 }
  (before, after) = (morning.frames[minute - 1].line, morning.frames[minute].line)
  if after.players.any(player => overtaken_by(player, before, after).size > 3) { 2.5 } else { 1.0 }
}

pub fn Tape.beats_in(self, minute: Int) -> F64 { @ends[minute] - @ends[max(minute - 1, 0)] }

pub fn Tape.beat_at(self, now: Playhead) -> F64 {
  @ends[now.minute] - (1.0 - now.progress) * @beats_in(now.minute)
}

// How many beats ago a minute ended. It's negative for the one that's under way.
pub fn Tape.age_of(self, minute: Int, now: Playhead) -> F64 { @beat_at(now) - @ends[minute] }

// The playhead never goes back a minute, and stops at the end of the tape.
pub fn Tape.advanced(self, now: Playhead, beats: F64) -> Playhead {
  beat = @beat_at(now) + beats
  minute = max(@ends.partition_point(end => end < beat), now.minute)
  if minute == 0 or minute == @ends.size { return Playhead { minute: min(minute, @ends.size - 1) } }
  Playhead { minute, progress: (beat - @ends[minute - 1]) / @beats_in(minute) }
}
