// The round in play, and what a move does. The rest of the page's state is in session/.
import ./game/cues
import ./game/game { Game }
import ./game/host
import ./game/rounds { Round, RoundNumber }
import ./session/address
import ./session/aside
import ./session/pencilling
import ./session/saving
import ./sound

pub var round = Round(address.named_round else saving.progress.latest_round)
pub var game = Game(saving.progress.work(@round))

// How often the round had been started over when `game` was made.
var start_over_count = saving.progress.record(@round.number).start_over_count

// These change far less often than the game does during a drag.
pub live board = @game.board
pub live pencil = @game.pencil
pub live is_won = @board.verdict() is :correct(_)
pub live record = saving.progress.record(@round.number)

// The board that's played, and so the one that's recorded, is the round's own.
tested claim @board.question == @round.empty_board.question
  and @board.wires == @round.empty_board.wires

// A move saves the whole board and pencil, so it has to start from those that are saved, whoever
// saved them.
tested claim @game.settled == saving.progress.board(@round)
  and @pencil == saving.progress.pencil(@round)

// No game outlasts a start over, or its Undo could bring an answer back.
tested claim @start_over_count == @record.start_over_count

// A win that lights up has been recorded.
tested claim if @board.verdict() is :correct(digits) { @record.face_up().has(@round.write(digits)) }

// Every move is made through this, and so is selecting a piece.
pub fn play(move: fn(edit Game)) {
  before = @game.work()
  move(edit @game)
  pencilling.give_way()
  aside.expire(:played)

  after = @game.work()
  if after == before { return }
  is_kept = saving.save_move(@round, after, @start_over_count)
  if not is_kept { return start_from_saved() }
  if after.board != before.board { sound.play(cues.tune(before.board, after.board)) }
}

pub fn step(is_forward: Bool) {
  var has_room = true
  play(game => has_room = game.step(is_forward))
  if not has_room { aside.reply(host.no_room) }
}

// The focus stays behind when a hint, Escape or Undo changes which piece is selected.
pub fn step_or_select(focused: Int) {
  if @game.selected is none { play(game => game.select(focused)) } else { step(true) }
}

pub fn change_round(number: RoundNumber) {
  pencilling.close_pad()
  @round = Round(number)
  start_from_saved()
}

pub live can_start_over =
  @game.settled.placed_count() > 0 or not @pencil.is_blank() or not @record.face_up().is_empty()

pub fn start_over() {
  saving.save_start_over(@round)
  start_from_saved()
}

// Whether the round has been started over since `game` was made.
pub fn was_started_over() -> Bool { @record.start_over_count != @start_over_count }

// This forgets the moves to undo, since they led to some other board.
pub fn start_from_saved() {
  @game = Game(saving.progress.work(@round))
  if was_started_over() { pencilling.close_pad() } else { pencilling.give_way() }
  aside.expire(:replaced)
  @start_over_count = @record.start_over_count
}
