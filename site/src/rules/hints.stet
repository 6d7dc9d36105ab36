// Suggests one move toward an answer.
import ./board { Board }
import ./digits { Digit }
import ./grid { Spot }
import ./solver { Solution, solve }

pub type Advice = place(piece: Int, spot: Spot) | take_off(piece: Int)

// `toward` is the statement that the advice leads to.
pub data Hint { advice: Advice, toward: List<Digit> }

// Places a piece if the board can still make one of the wanted statements, and otherwise takes off
// one that's in the way. Returns none if it already shows one, or if its pieces can't make any.
pub fn hint(board: Board, wanted: [List<Digit>]) -> Hint? {
  solution = try nearest_solution(board, wanted)
  for piece, spot in board.spots {
    if spot is not none and spot != solution.board.spots[piece] {
      return Hint { advice: :take_off(piece), toward: solution.digits }
    }
  }

  // The longest piece gives away the most.
  piece = try unplaced(board).max_by(it => board.wires[it].strokes.size)
  Hint { advice: :place(piece, try solution.board.spots[piece]), toward: solution.digits }
}

// A solution that keeps many of the placed pieces, and all of them if that can be done.
fn nearest_solution(board: Board, wanted: [List<Digit>]) -> Solution? {
  var kept = Board(board.question, board.wires)
  for piece, placed in board.spots {
    spot = placed else continue
    _ = kept.place(piece, spot)
    if solve(kept, wanted, limit: 1).is_empty() { kept.lift(piece) }
  }

  solve(kept, wanted, limit: 1).first()
}

fn unplaced(board: Board) -> List<Int> {
  var pieces = List<Int>()
  for piece, spot in board.spots {
    if spot is none { pieces.push(piece) }
  }

  pieces
}
