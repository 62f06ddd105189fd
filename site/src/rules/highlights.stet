// Picks each player's big moment.
import ./line { overtaken_by, overtakers_of }
import ./morning { Frame, Morning }
import ./roster { Player, name }
import ./wording { party }

pub type Feat = passed(List<Player>) | was_passed(List<Player>) | drank | stood

// `from` and `to` are the hero's places before and after.
pub data Highlight { hero: Player, minute: Int, from: Int, to: Int, feat: Feat }

// What has to have happened for a feat to be replayed.
spec fn really_did(hero: Player, feat: Feat, before: Frame, after: Frame) -> Bool {
  match feat {
    :passed(others) => others.size > 0 and others == overtaken_by(hero, before.line, after.line)
    :was_passed(others) =>
      others.size > 0 and others == overtakers_of(hero, before.line, after.line)
    :drank => after.activity(hero) == :drinking and not is_in_overtaking(hero, before, after)
    :stood => after.activity(hero) == :waiting and not is_in_overtaking(hero, before, after)
  }
}

spec fn is_in_overtaking(hero: Player, before: Frame, after: Frame) -> Bool {
  overtaken_by(hero, before.line, after.line).size > 0
    or overtakers_of(hero, before.line, after.line).size > 0
}

spec fn is_true_of(moment: Highlight, morning: Morning) -> Bool {
  1 <= moment.minute < morning.frames.size
    and morning.move_of(moment.hero, moment.minute) == some((moment.from, moment.to))
    and really_did(
      moment.hero,
      moment.feat,
      morning.frames[moment.minute - 1],
      morning.frames[moment.minute],
    )
}

// The most dramatic thing that has happened to a player by `now`. Someone who hasn't arrived yet
// gets a preview of their entrance.
pub fn big_moment(morning: Morning, hero: Player, now: Int) -> Highlight? {
  claim if result is some(moment) { moment.hero == hero and is_true_of(moment, morning) }
  claim (result is none)
    == every at in 1..morning.frames.size { not morning.frames[at].line.has(hero) }

  // Nothing of the future is given away but an entrance.
  claim if result is some(moment) and moment.minute > now {
    every at in 1..moment.minute { not morning.frames[at].line.has(hero) }
  }

  // Anyone who has overtaken or been overtaken has an overtaking to be circled.
  claim every at in 1..morning.frames.size {
    if at <= now and is_in_overtaking(hero, morning.frames[at - 1], morning.frames[at]) {
      result is some(moment) and moment.feat is :passed(_) | :was_passed(_)
    }
  }

  var reel = List<Highlight>()
  for minute in 1..morning.frames.size {
    invariant every moment in reel { moment.hero == hero and is_true_of(moment, morning) }
    invariant every at in 1..minute {
      if is_in_overtaking(hero, morning.frames[at - 1], morning.frames[at]) {
        any moment in reel { moment.feat.drama() > 1 }
      }
    }

    if minute > now and not reel.is_empty() { break }
    (from, to) = morning.move_of(hero, minute) else continue
    reel.push(Highlight { hero, minute, from, to, feat: feat_in(morning, hero, minute) })
  }

  reel.max_by(highlight => (highlight.feat.drama(), -highlight.minute))
}

fn feat_in(morning: Morning, hero: Player, minute: Int) -> Feat {
  proved require morning.frames[minute].line.has(hero)
  claim really_did(hero, result, morning.frame_before(minute), morning.frames[minute])

  (before, after) = (morning.frame_before(minute), morning.frames[minute])
  passed = overtaken_by(hero, before.line, after.line)
  passers = overtakers_of(hero, before.line, after.line)
  if passers.size > passed.size { return :was_passed(passers) }
  if not passed.is_empty() { return :passed(passed) }
  if after.drinker() == hero { :drank } else { :stood }
}

// Overtaking makes better television than being overtaken, unless that was a real disaster.
fn Feat.drama(self) -> Int {
  match self {
    :passed(others) => 3 * others.size
    :was_passed(others) => 2 * others.size
    :drank => 1
    :stood => 0
  }
}

// The one whose overtaking gets circled. Taking the middle one puts that in the middle of the move.
pub fn Highlight.rival(self) -> Player? {
  match @feat {
    :passed(others) | :was_passed(others) => others[others.size / 2]
    :drank | :stood => none
  }
}

pub fn Highlight.call(self) -> Text {
  match @feat {
    :passed(others) => "{name(@hero)} gets past {@rival_and(others)}."
    :was_passed(others) => "{name(@hero)} is overtaken by {@rival_and(others)}."
    :drank => "{name(@hero)} drinks, and overtakes nobody to do it."
    :stood => "{name(@hero)} stands in line."
  }
}

fn Highlight.rival_and(self, others: [Player]) -> Text {
  party(others.sorted_by(other => @rival() != other))
}

// What the pundit scrawls on the screen, and what he shouts while he does it.
pub fn Highlight.punditry(self) -> (Text, Text) {
  stock: List<(Text, Text)> = match @feat {
    :passed(_) => [
      ("THERE!", "Stop it THERE! Look at that! LOOK at it!"),
      ("WOW!", "I've been in this game nine days and I've never seen the like!"),
      ("GONE!", "You can't teach that! You have to hatch with it!"),
      ("CHEEK!", "Drops the shoulder, and it hasn't even GOT a shoulder!"),
    ]
    :was_passed(_) => [
      ("ROBBED!", "Oh, no, no, NO! That is larval defending!"),
      ("OUCH!", "Twelve thousand lenses, and never saw it coming!"),
      ("WHY?!", "You could get a HERON through that gap!"),
    ]
    :drank => [("SALT!", "An honest sip! I didn't know that was ALLOWED!")]
    :stood => [("POISE!", "Nothing happens! And HOW it doesn't happen!")]
  }

  stock[@hero % stock.size]
}
