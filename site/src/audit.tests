// Reads the whole page back, and compares it with a plain count of the morning that's meant to be
// on. A part of the page that kept another morning, or another minute, can't get past it.
import test_tabs { BrowserTab, css }
import ./rules/awards { awards }
import ./rules/commentary { commentary }
import ./rules/highlights { big_moment }
import ./rules/morning { Morning, Tally, time_of_day }
import ./rules/roster { Player, Team, color, everyone, name, profile }
import ./rules/samples {
  as_tally, counted_blinks, counted_champions, counted_last_drinker, counted_rounds, counted_tally,
  is_drinking, rank_on_a_board, rank_on_a_card,
}
import ./rules/simulation { simulate_morning }
import ./viewer { area_of, formation_of, text_of }

// What the page should be showing. `tallies` are as of the minute's end.
pub type Audit {
  number: Int,
  morning: Morning,
  minute: Int,
  tallies: List<Tally>,
  ranked: List<Player>,
  rounds: List<List<Int>>,
}

pub fn Audit.new(number: Int, minute: Int) -> Audit {
  morning = simulate_morning(number)
  tallies = everyone().map(player => counted_tally(morning, minute, player))
  ranked = everyone().sorted_by(player => (-tallies[player].drank, -tallies[player].waited, player))
  Audit { number, morning, minute, tallies, ranked, rounds: counted_rounds(number, minute) }
}

// This has to hold at any instant, even partway through a minute or a flight. `drawn` is who
// should be on the big screen.
pub fn Audit.expect_agreement(self, tab: BrowserTab, drawn: List<Player> = everyone()) {
  expect tab.count(css(".flier")) == drawn.size
  for player in drawn { @expect_wings(tab, "#player-{player}", player, @minute) }
  @expect_score_bug(tab)
  @expect_commentary(tab)
  @expect_box_score(tab)
  @expect_card(tab)
  match formation_of(tab) {
    "The queue" => @expect_queue(tab, drawn)
    "Standings" => @expect_standings(tab)
    "Teams" => @expect_teams(tab)
    "Season" => @expect_season(tab)
    else => @expect_prizes(tab)
  }
}

fn Audit.expect_wings(self, tab: BrowserTab, butterfly: Str, player: Player, minute: Int) {
  start = counted_tally(@morning, minute - 1, player)
  end = counted_tally(@morning, minute, player)
  expect start.waited <= -area_of(tab, "{butterfly} .waiting-wing") <= end.waited
  expect start.drank <= area_of(tab, "{butterfly} .drinking-wing") <= end.drank
}

fn Audit.drinker(self) -> Player? {
  everyone().first_where(player => is_drinking(@morning, @minute, player))
}

fn Audit.expect_score_bug(self, tab: BrowserTab) {
  blinks = counted_blinks(@morning, @minute).size
  is_over = text_of(tab, ".clock dt") == "Full time"
  expect text_of(tab, ".drinker dt") == (if is_over { "Last to drink" } else { "Drinking" })
  named = if is_over { counted_last_drinker(@morning, 180) } else { @drinker() }
  drinker = if named is some(player) { name(player) } else { "Nobody" }
  expect tab.texts(css(".score-bug dd")).join(", ")
    == "{time_of_day(@minute)}, {drinker}, {@morning.frames[@minute].line.size()}, {blinks}, {@number}"
  for team in Team.all {
    expect tab.count(css(".sip[fill='{team.color}']")) == @total_of(team).drank
  }

  for blink in counted_blinks(@morning, 180) {
    expect tab.count(css(".blink-mark[x^='{blink - 1}.']")) == 1
  }
}

// rules/commentary.tests checks that the script is true.
fn Audit.expect_commentary(self, tab: BrowserTab) {
  said = commentary(@morning).filter(remark => remark.minute <= @minute).reversed()
  var calls = said.map(remark => remark.call), times = said.map(each => time_of_day(each.minute))
  if @is_season_over() {
    calls.insert(1, @title_call())
    times.insert(1, "10:00")
  }

  expect tab.texts(css(".transcript .call")) == calls
  expect tab.texts(css(".transcript button")) == times
  expect tab.texts(css(".ticker .call")) == calls[..min(2, said.size)]
  expect tab.texts(css(".ticker time")) == times[..min(2, said.size)]
}

fn Audit.is_season_over(self) -> Bool { @rounds.size == 5 and @minute == 180 }

fn Audit.champion_teams(self) -> List<Team> {
  Team.all.filter(team => Team.all.all(other => @team_points(other) <= @team_points(team)))
}

fn listed(names: [Text]) -> Text {
  others = if names.size > 1 { "{names[..names.size - 1].join(", ")} and " } else { "" }
  "{others}{names[names.size - 1]}"
}

fn Audit.title_call(self) -> Text {
  teams = @champion_teams()
  (verb, each) = if teams.size == 1 { ("win", "") } else { ("share", " each") }
  names = listed(teams.map(team => Text(team.title)))
  "{names} {verb} season {@number / 5}, with {@team_points(teams[0])} points{each}."
}

pub fn Audit.expect_box_score(self, tab: BrowserTab, page: Int = 1) {
  cells = tab.texts(css(".box-score td")).filter(text => text != "")
  skipped = 10 * (page - 1)
  for i, player in @ranked[skipped..skipped + 10] {
    (team, tally) = (profile(player).team.title, @tallies[player])
    expect cells[5 * i..5 * i + 5].join(", ")
      == "{rank_on_a_board(tally, @tallies)}, {name(player)}, {team}, {tally.waited}, {tally.drank}"
  }
}

fn Audit.expect_card(self, tab: BrowserTab) {
  title = text_of(tab, "#card h2")
  i = @ranked.find_where(player => name(player) == title) else return @expect_turtle_card(tab)
  tally = @tallies[@ranked[i]]
  expect text_of(tab, "#card dd")
    == "{tally.waited} min | {tally.drank} min | {rank_on_a_card(tally, @tallies)} | "
      + @season_on_card(@ranked[i])
  @expect_wings(tab, "#card header", @ranked[i], @minute)

  moment = big_moment(@morning, @ranked[i], @minute) else panic("{title} has no big moment")
  expect text_of(tab, ".slate b").ends_with(" · {time_of_day(moment.minute)}")
  expect text_of(tab, ".replay .call") == moment.call()
  for runner in [moment.hero, moment.rival() else moment.hero] {
    @expect_wings(tab, "#runner-{runner}", runner, moment.minute)
  }
}

pub fn Audit.season_on_card(self, player: Player) -> Text {
  totals = everyone().map(each => as_tally(@points_of(each)))
  "{@points_of(player).with_noun("point", "points")} | {rank_on_a_card(totals[player], totals)}"
}

pub fn Audit.expect_turtle_card(self, tab: BrowserTab) {
  blinks = counted_blinks(@morning, @minute)
  served = @tallies.sum(tally => tally.drank)
  customers = @tallies.count(tally => tally.drank > 0)
  expect text_of(tab, "#card dd") == "{blinks.size} | {served} min | {customers}"
  expect tab.texts(css(".blinks span")) == blinks.map(start => @account_of_blink(start))
  expect (text_of(tab, ".doing") == "Blinking")
    == (@minute > 0 and @morning.frames[@minute].eye == :shut)
}

// Compares the line before a blink with the last one so far for which the eye stayed shut.
fn Audit.account_of_blink(self, start: Int) -> Text {
  since = @morning.frames[start..@minute + 1]
  length = since.find_where(frame => frame.eye == :open) else since.size
  (before, after) = (@morning.frames[start - 1].line.players, since[length - 1].line.players)
  displaced = after.count(player => before.find(player) != after.find(player))
  "{time_of_day(start)} · displaced {displaced} of {after.size}"
}

fn Audit.expect_queue(self, tab: BrowserTab, drawn: [Player]) {
  frame = @morning.frames[@minute]
  expect tab.count(css(".proboscis")) == drawn.count(player => @drinker() == player)
  expect tab.count(css(".stage .shut")) == (if frame.eye == :shut { 1 } else { 0 })

  // A ribbon that has ended is followed by a dot.
  running = everyone().filter(player => tab.count(css("#ribbon-{player}:last-child")) == 1)
  expect running == frame.line.players.filter(player => drawn.has(player)).sorted()
}

fn Audit.expect_standings(self, tab: BrowserTab) {
  for i, player in @ranked {
    rank = rank_on_a_board(@tallies[player], @tallies)
    expect text_of(tab, "#rank-{i + 1} text")
      == "{rank} | drank {@tallies[player].drank} | waited {@tallies[player].waited}"
    if i < 3 {
      expect tab.count(css("#rank-{i + 1} .medal-{rank.replace("=", "")}")) == 1
    }
  }
}

fn Audit.total_of(self, team: Team) -> Tally {
  tallies =
    everyone().filter(player => profile(player).team == team).map(player => @tallies[player])
  Tally { waited: tallies.sum(tally => tally.waited), drank: tallies.sum(tally => tally.drank) }
}

fn Audit.expect_teams(self, tab: BrowserTab) {
  for team in Team.all {
    total = @total_of(team)
    expect text_of(tab, "#team-{team.name} .total") == "drank {total.drank} · waited {total.waited}"
    expect text_of(tab, "#team-{team.name} .podium-rank")
      == rank_on_a_board(total, Team.all.map(each => @total_of(each)))
  }
}

fn Audit.points_of(self, player: Player) -> Int { @rounds.sum(round => round[player]) }

fn members_of(team: Team) -> List<Player> {
  everyone().filter(player => profile(player).team == team)
}

fn Audit.team_points(self, team: Team) -> Int { members_of(team).sum(player => @points_of(player)) }

fn Audit.expect_season(self, tab: BrowserTab) {
  caveat = if @minute == 180 { "" } else { ", as it stands" }
  expect text_of(tab, ".stage .title")
    == "Season {@number.ceil_div(5)}, round {@rounds.size}{caveat}"
  totals = Team.all.map(team => as_tally(@team_points(team)))
  for team in Team.all {
    played = @rounds.map(round => "{members_of(team).sum(player => round[player])}")
    expect tab.texts(css("#team-{team.name} .points")).filter(text => text != "")
      == played + ["{@team_points(team)}"]
    expect text_of(tab, "#team-{team.name} .podium-rank")
      == rank_on_a_board(totals[Int(team)], totals)
  }

  for player in everyone() {
    expect text_of(tab, "#player-{player} text") == "{name(player)} | {@points_of(player)}"
  }
}

fn Audit.season_honors(self) -> List<Text> {
  if not @is_season_over() { return [] }
  teams = @champion_teams()
  stars = everyone().filter(one => everyone().all(other => @points_of(other) <= @points_of(one)))
  won = "{@team_points(teams[0])} points{if teams.size > 1 { " each" } else { "" }}"
  scored = "{@points_of(stars[0])} points{if stars.size > 1 { " each" } else { "" }}"
  dot = if stars.size % 2 == 1 { " ·" } else { "" }
  [
    "Season {@number / 5} champions | {listed(teams.map(team => Text(team.title)))} · {won}",
    "Player of the Season | {listed(stars.map(star => Text(name(star))))}{dot} {scored}",
  ]
}

// rules/awards.tests checks that the prizes are fair.
fn Audit.expect_prizes(self, tab: BrowserTab) {
  expect @minute == 180
  prizes = awards(@morning).map(prize => {
    names = prize.winners.map(winner => winner.name())
    dot = if names.size % 2 == 1 { " ·" } else { "" }
    "{prize.title} | {listed(names)}{dot} {prize.citation}"
  })

  expect text_of(tab, ".award text") == (prizes + @season_honors()).join(" | ")
  champions = counted_champions(@morning, @minute)
  expect tab.count(css(".crown")) == champions.size
  for champion in champions {
    spot = tab.attribute(css("#player-{champion}"), "transform") else panic("there's no spot")
    expect tab.count(css(".crown[transform='{spot}']")) == 1
  }
}
