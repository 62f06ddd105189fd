import ./chart/playhead { Playhead }
import ./chart/wings { wings_at }
import ./rules/morning { full_time }
import ./rules/roster { color, everyone }
import ./rules/simulation { simulate_morning }
import ./views/butterfly { Butterfly, WingShapes }

var morning = simulate_morning(1)

view Page() {
  <main>
    <h1>"Live From the Turtle's Eye"</h1>
    <svg viewBox="0 0 1280 760" role="img" aria-label="The field at full time">
      <WingShapes/>
      for player in everyone() {
        <g transform="translate({120 + player % 10 * 115} {100 + player / 10 * 150})">
          <Butterfly
            wings={wings_at(@morning, Playhead { minute: full_time }, player)}
            color={color(player)}
          />
        </g>
      }
    </svg>
  </main>
}
