import ../rules/highlights { big_moment }
import ../rules/roster { everyone }
import ../rules/simulation { simulate_morning }
import ./playhead { Minute }
import ./tape { Tape, beats_per_second }

test "the replay freezes just where the two ribbons cross" {
  morning = simulate_morning(each(1, 2))
  now = each(0, 30, 180)
  for player in everyone() {
    closeup = Closeup(morning, big_moment(morning, player, now) else panic("there's no moment"))
    rival = closeup.rival else continue
    frozen = closeup.progress_at(closeup.crossing * running_seconds + freeze_seconds / 2.0)
    expect 0.0 < frozen < 1.0
    expect (closeup.hero.curve.until(frozen).end - rival.curve.until(frozen).end).length() < 0.001
    expect closeup.progress_at(0.0) == 0.0 and closeup.progress_at(replay_seconds) == 1.0
  }
}

test "every part of every replay runs forward, and more slowly than it did live" (
  seed: u16,
  player: Player,
  now: Minute,
) {
  morning = simulate_morning(seed)
  moment = big_moment(morning, player, now) else panic("there's no moment")
  closeup = Closeup(morning, moment)
  live_pace = beats_per_second / Tape(morning).beats_in(moment.minute)
  step = replay_seconds / 100.0
  for i in 0..=100 {
    pace = (closeup.progress_at(F64(i + 1) * step) - closeup.progress_at(F64(i) * step)) / step
    expect 0.0 <= pace < 0.75 * live_pace
  }
}
