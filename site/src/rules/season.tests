import ./roster { Style, name }
import ./samples { Scene, counted_points, counted_rounds, odd_morning }

fn scorers(number: Int, minute: Int, style: Style) -> Text {
  frame = simulate_morning(number).frames[minute]
  everyone()
    .filter(player => profile(player).style == style and points_in(frame, player) > 0)
    .sorted_by(player => -points_in(frame, player))
    .map(player => "{name(player)} {points_in(frame, player)}")
    .join(", ")
}

test "the best three of each style earn 5, 3 and 1" {
  expect Style.all.map(style => scorers(1, 180, style)) == [
    "Lucy Fur 5, Lady Barge 3, Zip Malone 1",
    "Tiptoe 5, Inchy 3, Zest 1",
    "Scorch 5, Julep 3, Custard 1",
    "Old Cobalt 5, Godot 3, Sister Sky 1",
  ]
}

test "waiting alone earns nothing, even with only one player ahead" {
  expect scorers(1, 75, :scrambler) == "Yolko 5"
  expect Style.all.all(style => scorers(1, 0, style) == "")
}

test "equals each get the full amount, and use up the places below them" {
  expect scorers(6, 180, :jumper).ends_with(" 3, Vin Sidle 1, Lady Barge 1")
  expect scorers(7, 180, :jumper) == "Elbows 5, Wrong Way 5, Lady Barge 1"
}

test "the points are those of a plain count, even in a morning that makes no sense" (
  scenes: [Scene],
) {
  morning = odd_morning(scenes)
  expect scored(morning.frames[scenes.size]) == counted_points(morning, scenes.size)
}

test "a season has its earlier rounds at full time, and this one as it stands" {
  (number, season) = each((1, 1), (2, 1), (5, 1), (6, 2), (10, 2), (99996, 20000), (100000, 20000))
  matchday = Matchday(number)
  for minute in [0, 49, 179, 180] {
    expect matchday.season_at(minute).number == season
    expect matchday.season_at(minute).rounds == counted_rounds(number, minute)
  }
}

test "only a whole number from 1 to 100000 is a morning" {
  expect ["1", " 12 ", "007", "100000"].filter_map(text => parse_morning(text))
    == [1, 12, 7, 100000]
  refused = ["", "0", "-1", "100001", "2.5", "1e3", "1 2", "12th", "soon", "18446744073709551617"]
  expect refused.all(text => parse_morning(text) is none)
}
