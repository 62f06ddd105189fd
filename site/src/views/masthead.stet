// The title, and the score bug that a sports channel keeps in its corner.
import ../broadcast
import ../rules/morning { time_of_day }
import ../rules/roster { color, name }
import ../rules/season { no_such_morning }

pub view Masthead() {
  live named = if broadcast.is_over {
    broadcast.morning.last_drinker(broadcast.minute)
  } else {
    broadcast.frame.drinker()
  }

  <header>
    <hgroup>
      <h1>"Live From the " <em>"Turtle's Eye"</em></h1>
      // This is said up here, since in a small window the controls start out of sight.
      if broadcast.is_address_refused {
        <p class="refusal" role="alert">{no_such_morning}</p>
      } else {
        <p>"Forty butterflies. One salty tear. No respect for the queue."</p>
      }
    </hgroup>
    <dl class="score-bug">
      <div class="clock" class.on-air={broadcast.is_playing and not broadcast.is_over}>
        <dt>
          if broadcast.is_over {
            "Full time"
          } else if broadcast.is_playing {
            "Live"
          } else {
            "Paused"
          }
        </dt>
        <dd>{time_of_day(broadcast.minute)}</dd>
      </div>
      <div class="drinker">
        <dt>
          if broadcast.is_over { "Last to drink" } else { "Drinking" }
        </dt>
        if @named is some(drinker) {
          <dd style.color={color(drinker)}>{name(drinker)}</dd>
        } else {
          <dd>"Nobody"</dd>
        }
      </div>
      <div><dt>"In line"</dt><dd>{broadcast.frame.line.size()}</dd></div>
      <div><dt>"Blinks"</dt><dd>{broadcast.morning.blinks_until(broadcast.minute).size}</dd></div>
      <div class="morning"><dt>"Morning"</dt><dd>{broadcast.morning_number}</dd></div>
    </dl>
  </header>
}
