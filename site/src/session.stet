// The page's state: the round in play, and what's saved.
import router
import ./game/cues
import ./game/game { Game }
import ./game/host { GivenHint }
import ./game/rounds { Round, RoundNumber }
import ./rules/digits { Digit }
import ./rules/grid { Position }
import ./rules/hints
import ./session/aside
import ./session/saving
import ./sound

// The address names the round, so that one can be bookmarked or sent to a friend.
live addressed: RoundNumber? = RoundNumber.of((router.query("round") else "").to_int() else 0)

pub var round = Round(@addressed else saving.progress.latest_round)
pub var game = Game(saving.progress.work(@round))

// How often the round had been started over when `game` was made.
var start_over_count = saving.progress.record(@round.number).start_over_count

// These change far less often than the game does during a drag.
pub live board = @game.board
pub live pencil = @game.pencil
pub live is_won = @board.verdict() is :correct(_)
pub live record = saving.progress.record(@round.number)

// The board that's played, and so the one that's recorded, is the round's own.
tested claim @board.question == @round.empty_board.question
  and @board.wires == @round.empty_board.wires

// A move saves the whole board and pencil, so it has to start from those that are saved, whoever
// saved them.
tested claim @game.settled == saving.progress.board(@round)
  and @pencil == saving.progress.pencil(@round)

// No game outlasts a start over, or its Undo could bring an answer back.
tested claim @start_over_count == @record.start_over_count

// A win that lights up has been recorded.
tested claim if @board.verdict() is :correct(digits) { @record.face_up().has(@round.write(digits)) }

// The position that the pad will fill next, or none while the pad is closed.
pub var chosen: Position? = none
pub live is_pad_open = @chosen is not none

// The pad has the keys to itself, and nothing is pencilled on a winning display.
tested claim if @chosen is some(position) {
  position < @board.question.digit_count() and @game.selected is none and not @is_won
}

pub fn address_of(number: RoundNumber) -> Href { "?round={number}" }

task follow_address {
  restart on @addressed

  number = @addressed else return router.replace(address_of(@round.number))
  saving.save_latest_round(number)
  if number == @round.number { return }
  close_pad()
  @round = Round(number)
  start_from_saved()
}

pub fn was_started_over() -> Bool { @record.start_over_count != @start_over_count }

// This forgets the moves to undo, since they led to some other board.
pub fn start_from_saved() {
  @game = Game(saving.progress.work(@round))
  aside.expire(:replaced)
  if @is_won or was_started_over() { close_pad() }
  @start_over_count = @record.start_over_count
}

pub live can_start_over =
  @game.settled.placed_count() > 0 or not @pencil.is_blank() or not @record.face_up().is_empty()

pub fn start_over() {
  saving.save_start_over(@round)
  start_from_saved()
}

// Every move is made through this.
pub fn play(move: fn(edit Game)) {
  before = @game.work()
  move(edit @game)
  if @game.selected is not none or @is_won { close_pad() }
  aside.expire(:played)
  after = @game.work()
  if after == before { return }
  if not saving.save_move(@round, after, @start_over_count) { return start_from_saved() }
  if after.board != before.board { sound.play(cues.tune(before.board, after.board)) }
}

pub fn give_hint() {
  play(game => game.cancel_drag())
  wanted = @record.wanted(@round)
  hint = hints.hint_with(@pencil, @board, wanted) else return

  // Giving up a drag can put a win back, and a digit mustn't go while its stencil is hidden.
  if @is_won and hint.advice is :rub_out(_) { return }
  given = GivenHint { advice: hint.advice, board: @board, wanted }
  saving.save_hint(@round, hint.toward)
  play(game => game.follow(hint.advice))
  aside.reply(host.on_hint(given, @round, @game))
}

pub fn step(is_forward: Bool) {
  var has_room = true
  play(game => has_room = game.step(is_forward))
  if not has_room { aside.reply(host.no_room) }
}

// The focus stays behind when a hint, Escape or Undo changes which piece is selected.
pub fn step_or_select(focused: Int) {
  if @game.selected is none { play(game => game.select(focused)) } else { step(true) }
}

pub fn open_pad() {
  play(game => game.select(none))

  // Letting go gives up a drag, which can put a win back.
  if not @is_won { @chosen = 0 }
}

pub fn close_pad() { @chosen = none }

// A position that's past either end leaves the choice where it was.
pub fn choose(position: Int) {
  if @is_pad_open and 0 <= position < @board.question.digit_count() { @chosen = position }
}

pub fn choose_neighbor(is_forward: Bool) {
  if @chosen is some(position) {
    choose(position + if is_forward { 1 } else { -1 })
  }
}

// A digit goes on to the next position, and a blank stays.
pub fn write(digit: Digit?) {
  position = @chosen else return
  play(game => game.write(position, digit))
  if digit is not none { choose_neighbor(true) }
}
