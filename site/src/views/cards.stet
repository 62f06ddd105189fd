// The card beside the big screen, for a butterfly or for the turtle.
import icons { Icon }
import ../broadcast
import ../chart/riverbank { whereabouts }
import ../chart/wings { wings_at }
import ../rules/highlights { big_moment }
import ../rules/league { season_rank, total_of }
import ../rules/morning { time_of_day }
import ../rules/roster { Player, name, profile, turtle_name }
import ../rules/standings { rank_of }
import ../rules/wording { ordinal, points }
import ../spotlight { Subject }
import ./butterfly { Butterfly }
import ./replay { Replay }
import ./turtle { Head }

pub view Card() {
  <aside id="card" class="panel" aria-label="Player card">
    match spotlight.on_card {
      :butterfly(player) => <PlayerCard player={player}/>
      :turtle => <TurtleCard/>
    }
  </aside>
}

view PlayerCard(player: Player) {
  live team = profile(player).team
  live tally = broadcast.frame.tallies[player]
  live wings = wings_at(broadcast.morning, broadcast.now, player)
  live moment = big_moment(broadcast.morning, player, broadcast.minute)

  <header style.color={@team.color}>
    <div>
      <p class="team">{@team.title}</p>
      <h2>{name(player)}</h2>
      <p class="style">{profile(player).style.title}</p>
    </div>
    <svg viewBox="-84 -50 114 104" aria-hidden="true">
      <g transform="rotate({@wings.tilt().to_fixed(1)})">
        <Butterfly wings={@wings} color={@team.color}/>
      </g>
    </svg>
  </header>
  <Status subject={:butterfly(player)} doing={doing(player)} note={profile(player).note}/>
  <dl>
    <div><dt>"Waited"</dt><dd>"{@tally.waited} min"</dd></div>
    <div><dt>"Drank"</dt><dd>"{@tally.drank} min"</dd></div>
    <div><dt>"Standing"</dt><dd>{rank_of(broadcast.frame, player).in_words()}</dd></div>
  </dl>
  <dl class="season">
    <div><dt>"Season total"</dt><dd>{points(total_of(broadcast.season, player))}</dd></div>
    <div><dt>"Season rank"</dt><dd>{season_rank(broadcast.season, player).in_words()}</dd></div>
  </dl>
  if @moment is some(moment) {
    <Replay key={(moment.hero, moment.minute)} moment={moment}/>
  }
}

fn doing(player: Player) -> Text {
  if broadcast.frame.drinker() == player {
    return if broadcast.is_over { "Had the last sip" } else { "Drinking now" }
  }

  match whereabouts(broadcast.morning, broadcast.minute, player) {
    :in_reeds => "Warming up in the reeds"
    :arriving => "About to join the line"
    :in_line(place) => "{ordinal(place + 1)} in line"
    :on_shell => "Resting on the shell"
  }
}

view Status(subject: Subject, doing: Str, note: Str) {
  <div class="about">
    <p><strong class="doing">{doing}</strong><span>{note}</span></p>
    <button class="small" on.click={spotlight.toggle(subject)}>
      <Icon name={icons.crosshair}/>
      if spotlight.followed == subject { "Unfollow" } else { "Follow" }
    </button>
  </div>
}

view TurtleCard() {
  live blinks = broadcast.morning.blinks_until(broadcast.minute)
  live is_shut = broadcast.frame.eye == :shut
  live state = if broadcast.minute == 0 {
    "Asleep"
  } else if @is_shut {
    "Blinking"
  } else {
    "Weeping, gently"
  }

  <header style.color="#a9d8a0">
    <div>
      <p class="team">"Yellow-spotted river turtle"</p>
      <h2>{turtle_name}</h2>
      <p class="style">"The venue"</p>
    </div>
    <svg viewBox="780 96 284 250" aria-hidden="true"><Head is_blinking={@is_shut}/></svg>
  </header>
  <Status subject={:turtle} doing={@state} note="Has not been told that this is a sport."/>
  <dl>
    <div><dt>"Blinks"</dt><dd>{@blinks.size}</dd></div>
    <div>
      <dt>"Tears served"</dt><dd>"{broadcast.frame.tallies.sum(tally => tally.drank)} min"</dd>
    </div>
    <div>
      <dt>"Customers"</dt><dd>{broadcast.frame.tallies.count(tally => tally.drank > 0)}</dd>
    </div>
  </dl>
  <ol class="blinks" aria-label="Blinks">
    for i, minute in @blinks key minute { <BlinkRow number={i + 1} minute={minute}/> }
    if @blinks.is_empty() { <li>"No blinks yet. Tremendous composure."</li> }
  </ol>
}

view BlinkRow(number: Int, minute: Int) {
  live before = broadcast.morning.frame_before(minute).line
  live after = broadcast.morning.frames[broadcast.morning.blink_end(minute, broadcast.minute)].line
  live displaced =
    @after.players.count(player => @before.place_of(player) != @after.place_of(player))

  <li>
    <b>"Blink {number}"</b>
    <span>"{time_of_day(minute)} · displaced {@displaced} of {@after.size()}"</span>
    <button class="link" aria-label="Watch blink {number}" on.click={broadcast.watch(minute)}>
      "Watch"
    </button>
  </li>
}
