// The page's state.
import ./game/game { Game }
import ./game/host { Remark }
import ./rules/board { Board }
import ./rules/wire { Wire }

const first_board =
  Board(:small_sum, ["UUrRDD", "DRU", "RD", "DR"].filter_map(word => Wire.parse(word)))

pub var game = Game(first_board)

// These change far less often than the game does during a drag.
pub live board = @game.board
pub live verdict = @board.verdict()
pub live is_won = @verdict is :correct(_)

// Something that the host says in place of the usual remark, until the next move.
var aside: Remark? = none
pub live remark = @aside else host.remark(@game)

// Every move is made through this.
pub fn play(move: fn(edit Game)) {
  @aside = none
  move(edit @game)
}

pub fn step(is_forward: Bool) {
  var has_room = true
  play(game => has_room = game.step(is_forward))
  if not has_room { @aside = host.no_room }
}

pub fn step_piece(piece: Int) {
  play(game => game.select(piece))
  step(true)
}
