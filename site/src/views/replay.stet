// The slow replay on a player's card.
import icons { Icon }
import ../broadcast
import ../chart/closeup { Closeup, Run, replay_seconds, scribbled_circle }
import ../chart/playhead { Playhead }
import ../chart/point { Point }
import ../chart/wings { wings_at }
import ../rules/highlights { Highlight }
import ../rules/morning { time_of_day }
import ../rules/roster { color, name }
import ../rules/wording { ordinal }
import ../spotlight
import ./butterfly { Butterfly }

pub view Replay(moment: Highlight) {
  var seconds = if broadcast.prefers_stillness() { replay_seconds } else { 0.0 }
  live shot = Closeup(broadcast.morning, moment)

  task roll {
    run while @seconds < replay_seconds

    var last_frame = await Window.next_frame()
    loop {
      this_frame = await Window.next_frame()
      @seconds += (this_frame - last_frame) / 1000.0
      last_frame = this_frame
    }
  }

  task rewind_on_request {
    loop {
      answered = spotlight.replay_requests
      await until spotlight.replay_requests > answered
      @seconds = 0.0
    }
  }

  <figure class="replay">
    <div class="slate">
      <b>
        if moment.minute > broadcast.minute { "Sneak preview" } else { "Slow replay" }
        " · {time_of_day(moment.minute)}"
      </b>
      <button class="small ghost" on.click={@seconds = 0.0}>
        <Icon name={icons.rotate_ccw}/>"Again"
      </button>
    </div>
    <Footage moment={moment} shot={@shot} seconds={@seconds}/>
    <figcaption>
      <p class="call">{moment.call()}</p>
      <Pundit is_shouting={@shot.ink_at(@seconds) > 0.0 and @seconds < replay_seconds}/>
      <p><q>{moment.punditry().1}</q><cite>"Gary Croaker, pundit"</cite></p>
    </figcaption>
  </figure>
}

view Footage(moment: Highlight, shot: Closeup, seconds: F64) {
  live ink = shot.ink_at(seconds)
  live now = Playhead { minute: moment.minute, progress: shot.progress_at(seconds) }
  live path = shot.hero.curve

  // Each name goes on the side away from the other player, so the two swap as the ribbons cross.
  live is_hero_higher =
    shot.rival is not some(rival) or (@path.end.y < rival.curve.end.y) == (@ink > 0.0)

  <svg viewBox="0 0 480 300" role="img" aria-label="Replay: {moment.call()}">
    for run in shot.extras {
      <Trail run={run} progress={@now.progress} class="extra"/>
    }
    if shot.rival is some(run) {
      <Trail run={run} progress={@now.progress} class="rival"/>
    }
    <Trail run={shot.hero} progress={@now.progress} class="hero"/>
    <text class="place" x="8" y={@path.start.y - 12.0}>
      if broadcast.morning.frame_before(moment.minute).line.has(moment.hero) {
        {ordinal(moment.from + 1)}
      } else {
        "New"
      }
    </text>
    if @now.progress == 1.0 {
      <text class="place" x="426" y={@path.end.y + 8.0}>{ordinal(moment.to + 1)}</text>
    }
    if @ink > 0.0 {
      <Scrawl spot={@path.until(shot.crossing).end} ink={@ink} word={moment.punditry().0}/>
    }
    if shot.rival is some(run) {
      <Runner run={run} now={@now} is_named_above={not @is_hero_higher}/>
    }

    // A jumper has hardly any wings when it cuts in, so it needs a plain ground to be seen against.
    <circle
      class="halo"
      transform="translate({@path.until(@now.progress).end.svg()})"
      r="25"
      stroke={color(moment.hero)}
    />
    <Runner run={shot.hero} now={@now} is_named_above={@is_hero_higher}/>
  </svg>
}

view Trail(run: Run, progress: F64, ...path) {
  <path
    d="M 0 {run.curve.start.y} L {run.curve.start.svg()} {run.curve.until(progress).svg()}"
    fill="none"
    stroke={color(run.player)}
    ...
  />
}

view Runner(run: Run, now: Playhead, is_named_above: Bool) {
  live wings = wings_at(broadcast.morning, now, run.player)

  <g id="runner-{run.player}" transform="translate({run.curve.until(now.progress).end.svg()})">
    <g transform="rotate({@wings.tilt().to_fixed(1)})">
      <Butterfly wings={@wings} color={color(run.player)}/>
    </g>
    <text class="name" y={if is_named_above { -38 } else { 48 }} fill={color(run.player)}>
      {name(run.player)}
    </text>
  </g>
}

view Scrawl(spot: Point, ink: F64, word: Str) {
  <g class="scrawl" transform="translate({spot.svg()})">
    <path d={scribbled_circle()} pathLength="1" stroke-dasharray="{ink} 1"/>
    if ink == 1.0 {
      <text x="-60" y={if spot.y > 110.0 { -68 } else { 90 }} transform="rotate(-9)">
        {word}
      </text>
    }
  </g>
}

view Pundit(is_shouting: Bool) {
  <svg class="pundit" class.shouting={is_shouting} viewBox="0 0 60 60" aria-hidden="true">
    <path fill="#39506b" d="M 8 60 Q 10 44 30 44 T 52 60 Z"/>
    <path fill="#d92f45" d="M 27 47 h 6 l 1 13 h -8 Z"/>
    <g fill="#7fc65a">
      <ellipse cx="30" cy="33" rx="24" ry="15"/>
      <circle cx="18" cy="17" r="9"/>
      <circle cx="42" cy="17" r="9"/>
    </g>
    <path d="M 18 16 h 0 M 42 16 h 0" stroke="#fff" stroke-width="12"/>
    <path d="M 19 15 h 0 M 43 14 h 0" stroke="#06141a" stroke-width="5"/>
    <path class="mouth" fill="#6b1626" d="M 16 31 H 44 Q 42 42 30 42 T 16 31 Z"/>
    <path d="M 5 27 v 8 M 16 47 h 1" stroke="#cbd9df" stroke-width="7"/>
    <path d="M 5 35 Q 5 46 16 47" fill="none" stroke="#cbd9df" stroke-width="2"/>
  </svg>
}
