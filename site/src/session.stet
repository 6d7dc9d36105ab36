// The page's state.
import ./game/game { Game }
import ./rules/board { Board }
import ./rules/wire { Wire }

const first_board =
  Board(:small_sum, ["UUrRDD", "DRU", "RD", "DR"].filter_map(word => Wire.parse(word)))

pub var game = Game(first_board)

// These change far less often than the game does during a drag.
pub live board = @game.board
pub live verdict = @board.verdict()
pub live is_won = @verdict is :correct(_)

// Every move is made through this.
pub fn play(move: fn(edit Game)) { move(edit @game) }
