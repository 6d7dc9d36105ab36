import ../rules/helpers { at, board_of, pencil_of }
import ../rules/hints
import ../rules/statements { true_statements }

fn place(x: F64, y: F64) -> Vector { Vector { x, y } }

// A corner, a 7 and another corner, for a display of two digits.
fn new_game() -> Game {
  Game(Work { board: board_of(:two_rising, "RD RDD RD"), pencil: pencil_of("__") })
}

fn Game.drag(edit self, piece: Int, to: Vector) {
  @pick_up(piece, place(0.0, 12.0))
  @drag_to(to)
  @drop()
}

test "a piece that's dropped near a spot jumps to it" {
  var game = new_game()
  game.drag(0, place(5.6, 2.4))
  expect game.board.spots[0] == at(2, 1)
  expect game.whereabouts(0) == :placed(place(5.0, 3.0))
}

test "a piece that's dropped away from the display goes back to the tray" {
  var game = new_game()
  game.drag(0, place(1.0, 8.0))
  expect game.whereabouts(0) == :in_tray and game.misfit() is none
}

test "a piece that's turned on the display lies loose until it fits again" {
  var game = new_game()
  game.drag(1, place(1.0, 2.0))
  game.turn()
  expect game.whereabouts(1) == :loose(place(1.0, 2.0)) and game.misfit() == :off_the_bars
  expect game.board.lit_bars(0) == []
  game.turn()
  expect game.board.lit_bars(0) == [:upper_left, :lower_left, :bottom]
  game.flip()
  expect game.board.lit_bars(0) == [:upper_right, :lower_right, :bottom]
}

test "a piece that's dropped on another lies loose, until something else is selected" {
  var game = new_game()
  game.drag(0, place(1.0, 1.0))
  game.drag(2, place(1.0, 1.0))
  expect game.misfit() == :bar_taken and game.board.placed_count() == 1
  game.select(1)
  expect game.whereabouts(2) == :in_tray and game.whereabouts(1) == :in_tray
}

test "a placed piece is carried by the point that was pressed" {
  var game = new_game()
  game.drag(0, place(1.0, 1.0))
  game.pick_up(0, place(2.0, 1.5), rise: 2.0)
  game.drag_to(place(6.0, 1.5))
  expect game.whereabouts(0) == :dragged(place(5.0, 1.0)) and game.landing() == at(2, 0)
  expect game.board.placed_count() == 0
}

test "a drag that's canceled puts the piece back as it was, even after a turn" {
  var game = new_game()
  game.drag(0, place(1.0, 1.0))
  game.pick_up(0, place(1.0, 1.0))
  game.turn()
  game.cancel_drag()
  game.drag_to(place(5.0, 1.0))
  game.drop()
  expect game.board.spots[0] == at(0, 0) and game.pose(0) == Pose {}
}

test "taps select a piece, turn it and place it" {
  var game = new_game()
  game.tap_piece(0)
  expect game.pose(0) == Pose {}
  game.tap_piece(0)
  game.tap_stage(place(1.0, 3.0))
  expect game.board.lit_bars(0) == [:lower_right, :bottom]
  game.tap_stage(place(5.0, 3.0))
  expect game.board.lit_bars(0) == [:lower_right, :bottom] and game.selected is none
}

test "a tap on the display ends a drag" {
  var game = new_game()
  game.pick_up(0, place(1.0, 1.0))
  game.tap_stage(place(0.0, 0.0))
  expect not game.is_dragging() and game.board.spots[0] == at(0, 0)
}

test "a piece that's put back keeps its pose" {
  var game = new_game()
  game.drag(0, place(1.0, 1.0))
  game.flip()
  game.put_back()
  expect game.whereabouts(0) == :in_tray and game.pose(0).is_flipped
}

test "stepping visits each spot that a piece fits, and wraps round" {
  var game = new_game()
  game.drag(0, place(1.0, 3.0))
  game.select(2)
  var visited = List<Spot?>()
  for is_forward in [true, true, true, true, false] {
    expect game.step(is_forward)
    visited.push(game.board.spots[2])
  }

  expect visited == [at(0, 0), at(2, 0), at(2, 1), at(0, 0), at(2, 1)]
}

test "a piece that fits nowhere doesn't step" {
  var game = new_game()
  game.select(1)
  game.turn()
  expect not game.step(true) and game.whereabouts(1) == :in_tray
}

test "a whole drag is one step to undo, and so is clearing the display" {
  var game = new_game()
  game.drag(0, place(1.0, 1.0))
  game.drag(1, place(5.0, 2.0))
  game.clear()
  game.undo()
  expect game.board.spots == [at(0, 0), at(2, 0), none]
  game.undo()
  game.undo()
  expect game.board.placed_count() == 0 and not game.can_undo()
  game.redo()
  expect game.board.spots == [at(0, 0), none, none]
}

test "a move that changes nothing on the display isn't a step to undo" {
  var game = new_game()
  game.tap_piece(0)
  game.turn()
  game.drag(0, place(1.0, 9.0))
  game.clear()
  expect not game.can_undo()
}

test "each change to the pencil is a step to undo, in order with the pieces' moves" {
  var game = new_game()
  game.write(0, 3)
  game.drag(0, place(1.0, 1.0))
  game.write(1, 4)
  game.write(1, 4)
  game.rub_out_all()
  game.rub_out_all()
  game.write(0, none)
  for (pencil, placed) in [("34", 1), ("3_", 1), ("3_", 0), ("__", 0)] {
    game.undo()
    expect game.pencil == pencil_of(pencil) and game.board.placed_count() == placed
  }

  expect not game.can_undo()
}

test "Clear leaves the pencil, and \"Find another\" rubs it out in the same step" {
  var game = new_game()
  game.write(1, 7)
  game.drag(0, place(1.0, 1.0))
  before = game.work()
  game.find_another()
  expect game.pencil.is_blank() and game.board.placed_count() == 0
  game.undo()
  expect game.work() == before
  game.clear()
  expect game.pencil == pencil_of("_7") and game.board.placed_count() == 0
}

type Side = Int where 0 <= it <= 1
type Piece = Int where 0 <= it <= 2
type Across = Int where -2 <= it <= 8
type Down = Int where -2 <= it <= 7

type Move =
  | tap(Piece)
  | tap_stage(Across, Down)
  | pick_up(Piece)
  | drag_to(Across, Down)
  | drop
  | cancel
  | turn
  | flip
  | step(Bool)
  | put_back
  | hint
  | write(Side, Digit?)
  | rub_out_all
  | clear
  | find_another
  | undo
  | redo

fn Game.make(edit self, move: Move) {
  match move {
    :tap(piece) => @tap_piece(piece)
    :tap_stage(x, y) => @tap_stage(place(F64(x), F64(y)))
    :pick_up(piece) => @pick_up(piece, place(1.0, 1.0))
    :drag_to(x, y) => @drag_to(place(F64(x), F64(y)))
    :drop => @drop()
    :cancel => @cancel_drag()
    :turn => @turn()
    :flip => @flip()
    :step(is_forward) => _ = @step(is_forward)
    :put_back => @put_back()
    :hint => if hints.hint_with(@pencil, @settled, true_statements(:two_rising)) is some(hint) {
      @follow(hint.advice)
    }
    :write(position, digit) => @write(position, digit)
    :rub_out_all => @rub_out_all()
    :clear => @clear()
    :find_another => @find_another()
    :undo => @undo()
    :redo => @redo()
  }
}

test "after any moves, no piece is stuck in the air, and undo leads back to the start" (
  moves: List<Move>,
) {
  var game = new_game()
  for move in moves {
    game.make(move)
    if game.is_dragging() {
      expect game.whereabouts(game.selected else panic("nothing is held")) is :dragged(_)
    } else {
      expect game.board == game.settled
    }
  }

  game.cancel_drag()
  while game.can_undo() { game.undo() }
  expect game.board.placed_count() == 0 and game.pencil.is_blank()
}

// Undo and Redo are a library's, so no claim says which board they bring back.
test "Undo and Redo step through just the boards and pencils that the moves have left" (
  moves: List<Move>,
) {
  var game = Game(Work { board: board_of(:two_rising, "RrDD UR LD"), pencil: pencil_of("__") })
  var works: List<Work> = [game.work()], current = 0
  for move in moves {
    game.make(move)
    if move is :undo {
      current = max(current - 1, 0)
    } else if move is :redo {
      current = min(current + 1, works.size - 1)
    } else if game.work() != works[current] {
      current += 1
      works.truncate(current)
      works.push(game.work())
    }

    expect game.work() == works[current]
    expect game.can_undo() == (current > 0) and game.can_redo() == (current < works.size - 1)
  }
}

test "a game is as it was dealt until a piece is turned, flipped or moved, or a digit is pencilled" {
  var game = new_game()
  game.select(0)
  expect game.is_as_dealt()
  match each("turn", "flip", "pick up", "step", "pencil") {
    "turn" => game.turn()
    "flip" => game.flip()
    "pick up" => game.pick_up(0, place(0.0, 12.0))
    "step" => _ = game.step(true)
    else => game.write(0, 1)
  }

  expect not game.is_as_dealt()
}
