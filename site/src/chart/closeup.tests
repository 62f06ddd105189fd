import ../rules/highlights { big_moment }
import ../rules/roster { everyone }
import ../rules/simulation { simulate_morning }

test "the replay freezes just where the two ribbons cross" {
  morning = simulate_morning(each(1, 2))
  now = each(0, 30, 180)
  for player in everyone() {
    closeup = Closeup(morning, big_moment(morning, player, now) else panic("there's no moment"))
    rival = closeup.rival else continue
    frozen = closeup.progress_at(approach_seconds + freeze_seconds / 2.0)
    expect 0.0 < frozen < 1.0
    expect (closeup.hero.curve.until(frozen).end - rival.curve.until(frozen).end).length() < 0.001
    expect closeup.progress_at(0.0) == 0.0 and closeup.progress_at(replay_seconds) == 1.0
  }
}
