// Gives a hint, which is recorded before it's followed.
import ../game/host { GivenHint }
import ../rules/hints
import ../session { play }
import ./aside
import ./saving

pub fn give_hint() {
  play(game => game.cancel_drag())
  wanted = session.record.wanted(session.round)
  hint = hints.hint_with(session.pencil, session.board, wanted) else return

  // Giving up a drag can put a win back, and a digit mustn't go while its stencil is hidden.
  if session.is_won and hint.advice is :rub_out(_) { return }
  given = GivenHint { advice: hint.advice, board: session.board, wanted }
  saving.save_hint(session.round, hint.toward)
  play(game => game.follow(hint.advice))
  aside.reply(host.on_hint(given, session.round, session.game))
}
