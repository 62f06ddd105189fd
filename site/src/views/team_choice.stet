// The choice of whose butterflies the queue shows.
import ../rules/roster { Team }
import ../spotlight

pub view TeamChoice() {
  <label class="team-choice">
    "Show team"
    <select value={spotlight.shown_team} on.change={spotlight.show_team(value)}>
      <option value="">"All teams"</option>
      for team in Team.all { <option value={team.name}>{team.title}</option> }
    </select>
  </label>
}
