// What the host says in place of the usual remark, and how long that lasts.
import ../game/host { Remark }
import ../session
import ./saving

// A reply is to something that the player has just asked for, such as a hint.
type Aside = reply(Remark) | progress_lost

var aside: Aside? = if saving.is_unreadable { :progress_lost } else { none }

pub live remark = match @aside {
  some(:reply(said)) => said
  some(:progress_lost) => host.progress_lost
  none => host.remark(session.game)
}

pub fn reply(said: Remark) { @aside = :reply(said) }

// `played` is anything that the player does to the game, even selecting a piece. `replaced` is a
// change of round, a start over or another tab's move.
pub type GameChange = played | replaced

pub fn expire(change: GameChange) {
  if @aside is some(aside) and not outlasts(aside, change) { @aside = none }
}

fn outlasts(aside: Aside, change: GameChange) -> Bool {
  match aside {
    :reply(_) => false

    // With its progress lost the game opened as it was dealt, so this lasts until the first move.
    :progress_lost => change == :played and session.game.is_as_dealt()
  }
}
