// Reads the whole page back, and compares it with a plain count of the morning that's meant to be
// on. A part of the page that kept another morning, or another minute, can't get past it.
import test_tabs { BrowserTab, css }
import ./rules/awards { awards }
import ./rules/commentary { commentary }
import ./rules/highlights { big_moment }
import ./rules/morning { Morning, Tally, time_of_day }
import ./rules/roster { Player, Team, color, everyone, name, profile }
import ./rules/samples {
  counted_blinks, counted_champions, counted_tally, is_drinking, rank_on_a_board, rank_on_a_card,
}
import ./viewer { area_of, text_of }

// What the page should be showing. `tallies` are as of the minute's end, and `earlier` its start.
pub type Audit {
  morning: Morning,
  minute: Int,
  earlier: List<Tally>,
  tallies: List<Tally>,
  ranked: List<Player>,
}

pub fn Audit.new(morning: Morning, minute: Int) -> Audit {
  earlier = everyone().map(player => counted_tally(morning, minute - 1, player))
  tallies = everyone().map(player => counted_tally(morning, minute, player))
  ranked = everyone().sorted_by(player => (-tallies[player].drank, -tallies[player].waited, player))
  Audit { morning, minute, earlier, tallies, ranked }
}

// This has to hold at any instant, even partway through a minute or a flight.
pub fn Audit.expect_agreement(self, tab: BrowserTab) {
  for player in everyone() { @expect_wings(tab, "#player-{player}", player) }
  @expect_score_bug(tab)
  @expect_commentary(tab)
  @expect_box_score(tab)
  @expect_card(tab)
  match text_of(tab, "[role=tab][aria-selected=true]") {
    "The queue" => @expect_queue(tab)
    "Standings" => @expect_standings(tab)
    "Teams" => @expect_teams(tab)
    else => @expect_prizes(tab)
  }
}

fn Audit.expect_wings(self, tab: BrowserTab, butterfly: Str, player: Player) {
  (start, end) = (@earlier[player], @tallies[player])
  expect start.waited <= -area_of(tab, "{butterfly} .waiting-wing") <= end.waited
  expect start.drank <= area_of(tab, "{butterfly} .drinking-wing") <= end.drank
}

fn Audit.drinker(self) -> Player? {
  everyone().first_where(player => is_drinking(@morning, @minute, player))
}

fn Audit.expect_score_bug(self, tab: BrowserTab) {
  blinks = counted_blinks(@morning, @minute).size
  drinker = if @drinker() is some(player) { name(player) } else { "Nobody" }
  expect tab.texts(css(".score-bug dd"))[..4].join(", ")
    == "{time_of_day(@minute)}, {drinker}, {@morning.frames[@minute].line.size()}, {blinks}"
  for team in Team.all {
    expect tab.count(css(".sip[fill='{team.color}']")) == @total_of(team).drank
  }

  for blink in counted_blinks(@morning, 180) {
    expect tab.count(css(".blink-mark[x^='{blink - 1}.']")) == 1
  }
}

// rules/commentary.tests checks that the script is true.
fn Audit.expect_commentary(self, tab: BrowserTab) {
  said = commentary(@morning).filter(remark => remark.minute <= @minute).reversed()
  (calls, times) = (said.map(remark => remark.call), said.map(remark => time_of_day(remark.minute)))
  expect tab.texts(css(".transcript .call")) == calls
  expect tab.texts(css(".transcript button")) == times
  expect tab.texts(css(".ticker .call")) == calls[..min(2, said.size)]
  expect tab.texts(css(".ticker time")) == times[..min(2, said.size)]
}

pub fn Audit.expect_box_score(self, tab: BrowserTab, page: Int = 1) {
  cells = tab.texts(css(".box-score td")).filter(text => text != "")
  skipped = 10 * (page - 1)
  for i, player in @ranked[skipped..skipped + 10] {
    (team, tally) = (profile(player).team.title, @tallies[player])
    expect cells[5 * i..5 * i + 5].join(", ")
      == "{rank_on_a_board(tally, @tallies)}, {name(player)}, {team}, {tally.waited}, {tally.drank}"
  }
}

fn Audit.expect_card(self, tab: BrowserTab) {
  title = text_of(tab, "#card h2")
  i = @ranked.find_where(player => name(player) == title) else return @expect_turtle_card(tab)
  tally = @tallies[@ranked[i]]
  expect text_of(tab, "#card dd")
    == "{tally.waited} min | {tally.drank} min | {rank_on_a_card(tally, @tallies)}"
  @expect_wings(tab, "#card header", @ranked[i])

  moment = big_moment(@morning, @ranked[i], @minute) else panic("{title} has no big moment")
  expect text_of(tab, ".slate b").ends_with(" · {time_of_day(moment.minute)}")
  expect text_of(tab, ".replay .call") == moment.call()
  replayed = Audit(@morning, moment.minute)
  for runner in [moment.hero, moment.rival() else moment.hero] {
    replayed.expect_wings(tab, "#runner-{runner}", runner)
  }
}

pub fn Audit.expect_turtle_card(self, tab: BrowserTab) {
  blinks = counted_blinks(@morning, @minute)
  served = @tallies.sum(tally => tally.drank)
  customers = @tallies.count(tally => tally.drank > 0)
  expect text_of(tab, "#card dd") == "{blinks.size} | {served} min | {customers}"
  expect tab.texts(css(".blinks span")) == blinks.map(start => @account_of_blink(start))
  expect (text_of(tab, ".doing") == "Blinking")
    == (@minute > 0 and @morning.frames[@minute].eye == :shut)
}

// Compares the line before a blink with the last one so far for which the eye stayed shut.
fn Audit.account_of_blink(self, start: Int) -> Text {
  since = @morning.frames[start..@minute + 1]
  length = since.find_where(frame => frame.eye == :open) else since.size
  (before, after) = (@morning.frames[start - 1].line.players, since[length - 1].line.players)
  displaced = after.count(player => before.find(player) != after.find(player))
  "{time_of_day(start)} · displaced {displaced} of {after.size}"
}

fn Audit.expect_queue(self, tab: BrowserTab) {
  frame = @morning.frames[@minute]
  expect tab.count(css(".proboscis")) == (if @drinker() is none { 0 } else { 1 })
  expect tab.count(css(".stage .shut")) == (if frame.eye == :shut { 1 } else { 0 })

  // A ribbon that has ended is followed by a dot.
  running = everyone().filter(player => tab.count(css("#ribbon-{player}:last-child")) == 1)
  expect running == frame.line.players.sorted()
}

fn Audit.expect_standings(self, tab: BrowserTab) {
  for i, player in @ranked {
    rank = rank_on_a_board(@tallies[player], @tallies)
    expect text_of(tab, "#rank-{i + 1} text")
      == "{rank} | drank {@tallies[player].drank} | waited {@tallies[player].waited}"
    if i < 3 {
      expect tab.count(css("#rank-{i + 1} .medal-{rank.replace("=", "")}")) == 1
    }
  }
}

fn Audit.total_of(self, team: Team) -> Tally {
  tallies =
    everyone().filter(player => profile(player).team == team).map(player => @tallies[player])
  Tally { waited: tallies.sum(tally => tally.waited), drank: tallies.sum(tally => tally.drank) }
}

fn Audit.expect_teams(self, tab: BrowserTab) {
  for team in Team.all {
    total = @total_of(team)
    expect text_of(tab, "#team-{team.name} .total") == "drank {total.drank} · waited {total.waited}"
    expect text_of(tab, "#team-{team.name} .podium-rank")
      == rank_on_a_board(total, Team.all.map(each => @total_of(each)))
  }
}

// rules/awards.tests checks that the prizes are fair.
fn Audit.expect_prizes(self, tab: BrowserTab) {
  expect @minute == 180
  prizes = awards(@morning).map(prize => {
    names = prize.winners.map(winner => winner.name)
    others = if names.size > 1 { "{names[..names.size - 1].join(", ")} and " } else { "" }
    dot = if names.size % 2 == 1 { " ·" } else { "" }
    "{prize.title} | {others}{names[names.size - 1]}{dot} {prize.citation}"
  })

  expect text_of(tab, ".award text") == prizes.join(" | ")
  champions = counted_champions(@morning, @minute)
  expect tab.count(css(".crown")) == champions.size
  for champion in champions {
    spot = tab.attribute(css("#player-{champion}"), "transform") else panic("there's no spot")
    expect tab.count(css(".crown[transform='{spot}']")) == 1
  }
}
