// A moment of the morning, as the broadcast shows it.
import ../rules/morning { full_time }

pub type Minute = Int where 0 <= it <= full_time

// As in football, the clock names the minute that's under way. During it, the picture moves from
// the frame before to that minute's own, and `progress` goes from 0 to 1.
pub data Playhead { minute: Minute, progress: F64 = 1.0 }

pub fn Playhead.is_over(self) -> Bool { @minute == full_time and @progress == 1.0 }
