import ../rules/season { Matchday }
import ./playhead { Minute }

test "every formation gives each player a spot of their own, on the screen" (
  seed: u16,
  minute: Minute,
  lap_seconds: u8,
) {
  matchday = Matchday(Int(seed) + 1)
  for formation in Formation.all {
    now = Playhead { minute: if formation == :lap { 180 } else { minute } }
    found =
      spots(formation, matchday.morning, matchday.season_at(now.minute), now, F64(lap_seconds))
    for player, spot in found {
      expect 16.0 < spot.x < 1264.0 and 16.0 < spot.y < 744.0
      expect found[..player].all(other => (other - spot).length() > 15.0)
    }
  }
}
