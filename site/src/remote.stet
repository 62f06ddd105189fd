// The keyboard's shortcuts.
import widgets/shortcuts { Command }
import ./broadcast
import ./chart/formations { Formation }
import ./spotlight

pub type Button = play_or_pause | next_blink | show(Formation) | unfollow

pub fn commands() -> List<Command<Button>> {
  var all: List<Command<Button>> = [
    Command { id: Button.play_or_pause, label: "Play or pause", keys: "p" },
    Command { id: Button.next_blink, label: "Skip to the next blink", keys: "b" },
    Command { id: Button.unfollow, label: "Stop following", keys: "escape" },
  ]
  for i, formation in Formation.all {
    all.push(Command {
      id: Button.show(formation),
      label: "Show {formation.title.lower_ascii()}",
      keys: "{i + 1}",
    })
  }

  all
}

pub fn press(button: Button) {
  match button {
    :play_or_pause => broadcast.play_or_pause()
    :next_blink => broadcast.watch_next_blink()
    :show(formation) => broadcast.switch_to(formation)
    :unfollow => spotlight.clear()
  }
}
