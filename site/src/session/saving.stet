// Saves the progress in the browser, and follows what other tabs save there.
import storage
import ../game/game { Work }
import ../game/progress { Progress }
import ../game/rounds { Round, RoundNumber }
import ../rules/digits { Digit }
import ../session

live saved = storage.slot("progress", Progress(), on.outside_change: follow_other_tab())
pub live progress = @saved.value
pub live is_unreadable = @saved.is_unreadable

fn follow_other_tab() {
  // Starting over may leave an empty display as it was, so it has to be told by its count.
  if @progress.work(session.round) != session.game.work() or session.was_started_over() {
    session.start_from_saved()
  }
}

// A tab that's frozen in the background isn't told what the others save.
task catch_up_on_return {
  loop {
    await Window.wait_for(["focus"])
    @saved.read_again()
  }
}

// A tab may move before it hears of another's start over, and that move belongs to the old game.
// So this saves nothing, and returns false, unless the round's count is still `start_over_count`.
pub fn save_move(round: Round, work: Work, start_over_count: Size) -> Bool {
  @saved.change(it => {
    if it.record(round.number).start_over_count != start_over_count { return false }
    it.record_board(round, work.board)
    it.record_pencil(round, work.pencil)
    true
  })
}

pub fn save_hint(round: Round, toward: [Digit]) {
  @saved.change(it => it.record_hint(round, toward))
}

pub fn save_start_over(round: Round) { @saved.change(it => it.start_over(round)) }

pub fn save_latest_round(number: RoundNumber) { @saved.change(it => it.latest_round = number) }
