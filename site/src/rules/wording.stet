// How numbers and lists of names are put into words, wherever the page says them.
import ./roster { Player, name }

pub fn minutes(count: Int) -> Text { count.with_noun("minute", "minutes") }

pub fn points(count: Int) -> Text { count.with_noun("point", "points") }

pub fn ordinal(number: Int) -> Text {
  suffix = match number % 10 {
    _ if 11 <= number % 100 <= 13 => "th"
    1 => "st"
    2 => "nd"
    3 => "rd"
    else => "th"
  }

  "{number}{suffix}"
}

// Names the first of some players, and counts the rest.
pub fn party(players: [Player]) -> Text {
  first = name(players[0])
  if players.size == 1 { return first }
  "{first} and {(players.size - 1).with_noun("other", "others")}"
}

// What goes before an item of a list, to make "A, B and C".
pub fn separator_before(index: Int, count: Int) -> Str {
  if index == 0 { "" } else if index == count - 1 { " and " } else { ", " }
}

pub fn roll_call(names: [Str]) -> Text {
  var called = ""
  for i, each in names { called.add("{separator_before(i, names.size)}{each}") }
  called
}
