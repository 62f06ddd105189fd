// Puts the plays into words.
import ./league { league_leaders }
import ./morning { Frame, Morning, full_time }
import ./plays { Play, plays_in }
import ./roster { Player, name, turtle_name }
import ./season { Season }
import ./wording { minutes, ordinal, party, points, roll_call }

// The facts are all in the call. A quip is opinion, and has to suit any play of its kind.
pub data Remark { key id: Int, minute: Int, subject: Player?, call: Text, quip: Text }

// `finished` is the season that ends with this morning, if one does.
pub fn commentary(morning: Morning, finished: Season? = none) -> List<Remark> {
  var remarks = play_by_play(morning)
  if finished is some(season) {
    // The morning's own result keeps the last word.
    remarks.insert(remarks.size - 1, season_remark(season, remarks.size))
  }

  remarks
}

fn play_by_play(morning: Morning) -> List<Remark> {
  var remarks = List<Remark>()
  for minute, frame in morning.frames {
    for play in plays_in(morning, minute) {
      // The pundit gets through all of his material before he repeats any.
      stock = quips(play)
      quip = stock[remarks.count(remark => stock.has(remark.quip)) % stock.size]
      remarks.push(Remark {
        id: remarks.size,
        minute,
        subject: subject(play),
        call: call(play, frame),
        quip,
      })
    }
  }

  remarks
}

fn season_remark(season: Season, id: Int) -> Remark {
  Remark {
    id,
    minute: full_time,
    subject: none,
    call: title_call(season),
    quip: "Open-top log parade!",
  }
}

fn title_call(season: Season) -> Text {
  champions = league_leaders(season)
  (names, won) = (roll_call(champions.map(row => row.team.title)), points(champions[0].total))
  if champions.size == 1 { return "{names} win season {season.number}, with {won}." }
  "{names} share season {season.number}, with {won} each."
}

fn subject(play: Play) -> Player? {
  match play {
    :lineup | :blink(_) => none
    :finish(player) | :sip(player) | :vigil(player) => player
    :join(player, _) | :cut_in(player, _) | :overtake(player, _) => player
    :final_whistle(champions) => if champions.size == 1 { champions[0] } else { none }
  }
}

fn call(play: Play, frame: Frame) -> Text {
  tallies = frame.tallies
  match play {
    :lineup => "Good morning from the riverbank, where {frame.line.size()} are in line already."
    :finish(player) => "{name(player)} leaves after {minutes(tallies[player].drank)} of salt."
    :blink(number) => "{turtle_name} BLINKS! That's number {number}, and the line is in the air!"
    :sip(player) if tallies[player].drank > 1 => "{name(player)} is drinking again."
    :sip(player) if tallies[player].waited == 0 => "{name(player)} drinks without waiting at all."
    :sip(player) => "{name(player)} drinks, after waiting {minutes(tallies[player].waited)}."
    :join(player, place) => "{name(player)} joins the line in {ordinal(place + 1)}."
    :cut_in(player, passed) => "{name(player)} arrives and cuts in ahead of {passed}!"
    :overtake(player, passed) => "{name(player)} gets past {party(passed)}."
    :vigil(player) => "{name(player)} has waited {minutes(tallies[player].waited)} without a drop."
    :final_whistle(champions) => {
      (names, salt) = (roll_call(champions.map(name)), minutes(tallies[champions[0]].drank))
      if champions.size == 1 { return "Full time! {names} wins, with {salt} of salt." }
      "Full time! {names} share the title, with {salt} of salt each."
    }
  }
}

fn quips(play: Play) -> List<Text> {
  match play {
    :lineup => ["Perfect conditions for weeping."]
    :finish(_) => [
      "A seasoned professional.",
      "Worth every grain.",
      "Off to the shell for a lie-down.",
      "Left it all on the eyelid.",
      "That's one for the grandcaterpillars.",
    ]
    :blink(_) => [
      "Absolute scenes!",
      "It's spaghetti out there!",
      "You cannot coach for that!",
      "Somebody hold my nectar!",
      "The eyelid giveth, and the eyelid taketh away!",
    ]
    :sip(_) => [
      "Textbook proboscis.",
      "Oh, that is briny.",
      "You dream of this as a pupa.",
      "Lovely unfurl.",
      "There's not a dry eye in the house.",
      "Look at that right wing go!",
    ]
    :join(_, _) => [
      "Old-fashioned stuff.",
      "Queuing! A bold tactic.",
      "I hope they packed a lunch.",
      "Manners. You hate to see it.",
    ]
    :cut_in(_, _) => [
      "Where is the referee?",
      "The sheer thorax of it!",
      "Disgraceful. Magnificent.",
      "You can hear the tutting from here!",
    ]
    :overtake(_, _) => [
      "Blink and you'd miss it.",
      "All six elbows out.",
      "Cheeky, that.",
      "There'll be letters about this.",
      "Saw a gap that wasn't there.",
      "Floats like a butterfly. Is one.",
    ]
    :vigil(_) => [
      "But what a left wing.",
      "Character-building.",
      "It's the hope that gets you.",
      "Any minute now, surely.",
    ]
    :final_whistle(_) => ["They think it's all sodium. It is now!"]
  }
}
