// Who the viewer is interested in.
import ./broadcast
import ./chart/cast { is_drawn }
import ./rules/roster { Player, Team, everyone }
import ./rules/standings { standings }

pub type Subject = butterfly(Player) | turtle

pub data Interest {
  // Pointing lasts until the pointer leaves the big screen, since butterflies don't hold still.
  pointed: Subject? = none,
  followed: Subject? = none,

  // This outlasts the pointing, so that the viewer can reach the card without losing it.
  last_pointed: Subject? = none,
}

pub var interest = Interest {}
pub live followed = @interest.followed

// The card's replay starts afresh each time that this goes up.
pub var replay_requests = 0

// The card is never empty. Until the viewer chooses, it's the leader's.
pub live on_card = @interest.pointed
  else @followed
  else @interest.last_pointed
  else Subject.butterfly(standings(broadcast.frame)[0])

// The team that the queue shows, or none for all of them.
pub var shown_team: Team? = none

pub live drawn_players = everyone().filter(
  player => is_drawn(player, broadcast.formation, @shown_team, @followed == :butterfly(player))
)

// Someone who's followed stays marked while the viewer points at someone else.
pub live marked_players = @drawn_players.filter(
  player => @interest.pointed == :butterfly(player) or @followed == :butterfly(player)
)

pub fn point_at(subject: Subject) {
  @interest.pointed = subject
  @interest.last_pointed = subject
}

pub fn look_away() { @interest.pointed = none }

pub fn follow(subject: Subject) {
  @interest.followed = subject
  @interest.pointed = none
}

pub fn clear() { @interest = Interest {} }

pub fn toggle(subject: Subject) {
  if @followed == subject { clear() } else { follow(subject) }
}

pub fn restore(take earlier: Interest) { @interest = earlier }

pub fn show_team(team: Team?) { @shown_team = team }

pub fn request_replay() { @replay_requests += 1 }
