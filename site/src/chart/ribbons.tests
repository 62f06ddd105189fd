import ../rules/samples { cinders, godot, prudence, short_morning, zip }

fn ribbons_at(now: Playhead) -> List<Ribbon> {
  ribbons(short_morning(), Tape(short_morning()), now)
}

test "only those who have joined the line have a ribbon" {
  expect ribbons_at(Playhead { minute: 1 }).map(each => each.player) == [prudence, godot, cinders]
}

test "a ribbon passes through each place that its player held, and stops with their drink" {
  zips = ribbons_at(Playhead { minute: 7 })[4]
  expect zips.player == zip and zips.is_finished
  expect zips.curves[0].start == lane_point(3, 13.0)
  expect zips.curves.map(curve => curve.end)
    == [(1, 12.0), (0, 11.0), (2, 6.5), (0, 2.0), (0, 1.0)].map(
      ((place, age)) => lane_point(place, age)
    )
}

test "a ribbon stays level with its butterfly all through a move" (percent: u8) {
  now = Playhead { minute: 4, progress: F64(percent % 101) / 100.0 }
  for each in ribbons_at(now) {
    expect each.curves[each.curves.size - 1].end.y.is_near(each.tip.y, 0.5)
  }
}

test "a change of place is drawn as a curve, and a minute in one place as a line" {
  zips = ribbons_at(Playhead { minute: 7 })[4]
  expect zips.curves.map(curve => Text(curve.svg()[..1])).join("") == "CCCCL"
}
