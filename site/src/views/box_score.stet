// The numbers behind the wings, as a table.
import fields
import extra/data_table
import ../broadcast
import ../rules/morning { Frame, time_of_day }
import ../rules/roster { Player, color, name, profile }
import ../rules/standings { rank_of, standings }
import ../spotlight

pub data Entry { player: Player, rank: Int, name: Text, team: Text, waited: Int, drank: Int }
pub Entry is fields.Fields

fn entries(frame: Frame) -> List<Entry> {
  var found = List<Entry>()
  for player in standings(frame) {
    tally = frame.tallies[player]
    found.push(Entry {
      player,
      rank: rank_of(frame, player).number,
      name: name(player),
      team: profile(player).team.title,
      waited: tally.waited,
      drank: tally.drank,
    })
  }

  found
}

pub view BoxScore() {
  var query = data_table.Query { page_size: 10 }
  live columns = [
    data_table.column("rank", "Rank", width: 80, numeric: true),
    data_table.column("name", "Player"),
    data_table.column("team", "Team"),
    data_table.column("waited", "Waited", numeric: true),
    data_table.column("drank", "Drank", numeric: true),
  ]
  live rows = entries(broadcast.frame)
  live table = data_table.table(
    @rows,
    entry => entry.name,
    @columns,
    @query,
    default_sort: "rank",
    on.query: @query = value,
  )

  <section class="panel report box-score">
    <h2>"Box score at {time_of_day(broadcast.minute)}, in minutes"</h2>
    <data_table.Table table={@table} label="Box score" cards={false}>
      view cell(entry, field) {
        match field {
          "rank" => "{rank_of(broadcast.frame, entry.player).in_figures()}"
          "name" => <FollowLink player={entry.player}/>
          else => "{@table.cell_text(entry, field)}"
        }
      }
    </data_table.Table>
    <data_table.Footer table={@table}/>
  </section>
}

view FollowLink(player: Player) {
  <button
    class="link"
    aria-label="Follow {name(player)}"
    style.color={color(player)}
    on.click={
      spotlight.follow(:butterfly(player))
      Window.scroll_into_view("card")
    }
  >
    {name(player)}
  </button>
}
