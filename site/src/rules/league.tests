import ./roster { name }
import ./samples { godot }
import ./season { Matchday }

fn table_at(number: Int, minute: Int) -> Text {
  rows = league_table(Matchday(number).season_at(minute))
  List
    .filled_by(rows.size, at => {
      "{league_rank(rows, at).in_figures()} {rows[at].team.name} {rows[at].total}"
    })
    .join(", ")
}

test "teams are ranked by points alone, and equals are in the roster's order" {
  expect table_at(1, 0) == "=1 bandits 0, =1 saints 0, =1 chancers 0, =1 nudgers 0, =1 rovers 0"
  expect table_at(1, 75) == "1 nudgers 11, =2 bandits 8, =2 chancers 8, 4 saints 4, 5 rovers 1"
  expect table_at(1, 180) == "1 saints 14, 2 bandits 9, 3 nudgers 8, 4 rovers 3, 5 chancers 2"
}

test "points carry over within a season, and not into the next" {
  expect league_table(Matchday(5).season_at(180))[0].rounds == [14, 16, 8, 11, 13]
  expect table_at(5, 180) == "1 saints 62, 2 nudgers 43, 3 bandits 32, 4 rovers 30, 5 chancers 13"
  expect table_at(6, 0) == table_at(1, 0)
  expect table_at(10, 49) == "1 saints 44, =2 bandits 34, =2 rovers 34, 4 chancers 29, 5 nudgers 28"
}

test "a team lists its best player first, and equals in the roster's order" {
  saints = league_table(Matchday(1).season_at(180))[0]
  expect saints.players.map(player => Text(name(player))).join(", ")
    == "Old Cobalt, Lucy Fur, Godot, Sister Sky, Prudence, Afteryou, Bluebell, Deacon"
}

test "a player's rank is among the whole field, whatever their style" {
  season = Matchday(10).season_at(150)
  expect total_of(season, godot) == 11 and season_rank(season, godot).in_words() == "joint 3rd"
}
