// Suggests one move toward an answer.
import ./board { Board, fits_on_the_way }
import ./digits { Digit }
import ./grid { Position, Spot }
import ./pencil { Pencil }
import ./solver { Solution, can_win, solve }

pub type Advice = place(piece: Int, spot: Spot) | take_off(piece: Int) | rub_out(position: Position)

// `toward` is the statement that the advice leads to.
pub data Hint { advice: Advice, toward: List<Digit> }

// Whether some way of placing the rest of the pieces wins with one of these statements.
spec fn is_on_course(board: Board, wanted: [List<Digit>]) -> Bool {
  any statement in wanted { can_win(board, statement) }
}

// The same, if the placed pieces may be moved too.
spec fn has_answer(board: Board, wanted: [List<Digit>]) -> Bool {
  any other: Board { other.is_same_puzzle(board) and is_on_course(other, wanted) }
}

// How many of the board's placed pieces, from `first` on, lie somewhere else on the other one.
spec fn moved_count(board: Board, other: Board, first: Int) -> Int {
  require other.is_same_puzzle(board) and first >= 0
  claim 0 <= result <= max(board.wires.size - first, 0)

  if first >= board.wires.size { return 0 }
  is_moved = board.spots[first] is not none and other.spots[first] != board.spots[first]
  moved_count(board, other, first: first + 1) + if is_moved { 1 } else { 0 }
}

// Whether no way to win with a wanted statement moves fewer of the placed pieces than this one.
spec fn is_nearest(finished: Board, board: Board, wanted: [List<Digit>]) -> Bool {
  finished.is_same_puzzle(board) and every other: Board {
    if other.is_same_puzzle(board) and wins_with_any(other, wanted) {
      moved_count(board, finished, first: 0) <= moved_count(board, other, first: 0)
    }
  }
}

spec fn wins_with_any(board: Board, wanted: [List<Digit>]) -> Bool {
  any statement in wanted { board.wins_with(statement) }
}

// Whether it's wanted, and no wanted statement differs from the pencil in fewer positions.
spec fn is_closest(statement: List<Digit>, pencil: Pencil, wanted: [List<Digit>]) -> Bool {
  wanted.has(statement) and every other in wanted {
    pencil.difference_count(statement) <= pencil.difference_count(other)
  }
}

// Leads toward the wanted statements that have every pencilled digit, or if there are none, rubs
// out a digit.
pub fn hint_with(pencil: Pencil, board: Board, wanted: [List<Digit>]) -> Hint? {
  spec is_guess_wanted = any statement in wanted { pencil.is_in(statement) }
  claim if is_guess_wanted { result == hint(board, wanted.filter(it => pencil.is_in(it))) }

  // A guess that's right is never rubbed out, and no hint leads away from it.
  claim (result?.advice is some(:rub_out(_))) == (not is_guess_wanted and not wanted.is_empty())
  claim if is_guess_wanted and result is some(Hint { toward, .. }) {
    wanted.has(toward) and pencil.is_in(toward)
  }

  // The digit is the leftmost that differs from any of the closest statements.
  claim if result is some(Hint { advice: :rub_out(position), toward }) {
    is_closest(toward, pencil, wanted)
      and pencil.digits[position] is some(digit)
      and toward.get(position) != digit
      and every other in wanted {
        if is_closest(other, pencil, wanted) {
          every earlier in 0..position { not pencil.differs_at(earlier, other) }
        }
      }
  }

  guessed = wanted.filter(it => pencil.is_in(it))
  if not guessed.is_empty() { return hint(board, guessed) }
  fewest = try wanted.map(it => pencil.difference_count(it)).min()
  closest = wanted.filter(it => pencil.difference_count(it) == fewest)
  for position in 0..pencil.digits.size {
    toward = closest.first_where(it => pencil.differs_at(position, it)) else continue
    return Hint { advice: :rub_out(position), toward }
  }

  panic("each wanted statement differs from the pencil somewhere")
}

// Places a piece if the board can still make one of the wanted statements, and otherwise takes off
// one that's in the way. Returns none if it already shows one, or if its pieces can't make any.
pub fn hint(board: Board, wanted: [List<Digit>]) -> Hint? {
  spec is_full = every spot in board.spots { spot is not none }
  claim (result is none)
    == (not has_answer(board, wanted) or (is_full and is_on_course(board, wanted)))
  claim if result is some(Hint { toward, .. }) { wanted.has(toward) }
  claim result?.advice is not some(:rub_out(_))

  // A piece that's placed fits, and the rest can then be placed to win with `toward`.
  claim if result is some(Hint { advice: :place(piece, spot), toward }) {
    0 <= piece < board.wires.size
      and board.spots[piece] is none
      and board.has_room(piece, spot)
      and any finished: Board {
        finished.builds_on(board) and finished.spots[piece] == spot and finished.wins_with(toward)
      }
  }

  // A hint never undoes work that could have led to a win.
  claim if result is some(Hint { advice: :take_off(piece), .. }) {
    0 <= piece < board.wires.size
      and board.spots[piece] is not none
      and not is_on_course(board, wanted)
  }

  // Nor does it undo more than it has to. The piece is elsewhere in a win that moves the fewest.
  claim if result is some(Hint { advice: :take_off(piece), toward }) {
    any finished: Board {
      is_nearest(finished, board, wanted)
        and finished.wins_with(toward)
        and finished.spots[piece] != board.spots[piece]
    }
  }

  solution = try nearest_solution(board, wanted)
  for piece, spot in board.spots {
    if spot is not none and spot != solution.board.spots[piece] {
      return Hint { advice: :take_off(piece), toward: solution.digits }
    }
  }

  // The longest piece gives away the most.
  piece = try unplaced(board).max_by(it => board.wires[it].strokes.size)
  Hint { advice: :place(piece, try solution.board.spots[piece]), toward: solution.digits }
}

// A solution that keeps as many of the placed pieces as can be kept.
fn nearest_solution(board: Board, wanted: [List<Digit>]) -> Solution? {
  claim (result is none) == not has_answer(board, wanted)
  claim if result is some(Solution { digits, board: finished }) {
    wanted.has(digits)
      and finished.is_same_puzzle(board)
      and finished.wins_with(digits)
      and (finished.builds_on(board) or not is_on_course(board, wanted))
  }

  claim if result is some(solution) { is_nearest(solution.board, board, wanted) }

  empty = Board(board.question, board.wires)
  nearest_from(board, wanted, empty, first: 0, to_beat: board.wires.size + 1)?.solution
}

data Candidate { solution: Solution, moved: Int }

// The solution that builds on `kept` and moves the fewest of the board's pieces from `first` on, if
// that's fewer than `to_beat`. Keeping a piece can cost several others, so this tries it both ways.
fn nearest_from(
  board: Board,
  wanted: [List<Digit>],
  kept: Board,
  first: Int,
  to_beat: Int,
) -> Candidate? {
  proved require board.builds_on(kept) and 0 <= first <= board.wires.size
  proved require every later in first..board.wires.size { kept.spots[later] is none }
  claim if result is some(Candidate { solution, moved }) {
    wanted.has(solution.digits)
      and solution.board.builds_on(kept)
      and solution.board.wins_with(solution.digits)
      and moved_count(board, solution.board, first) <= moved < to_beat
  }

  claim every other: Board {
    if other.builds_on(kept) and wins_with_any(other, wanted) {
      (result?.moved else to_beat) <= moved_count(board, other, first)
    }
  }

  if to_beat <= 0 { return none }
  if first == board.wires.size {
    return Candidate { solution: try first_solution(kept, wanted), moved: 0 }
  }

  spot = board.spots[first] else return nearest_from(board, wanted, kept, first + 1, to_beat)
  var with_it = copy kept
  proof fits_on_the_way(kept, board, first, spot)
  _ = with_it.place(first, spot)
  keeping = if first_solution(with_it, wanted) is none {
    none
  } else {
    nearest_from(board, wanted, with_it, first + 1, to_beat)
  }

  moving = nearest_from(board, wanted, kept, first + 1, (keeping?.moved else to_beat) - 1)
    else return keeping
  Candidate { solution: moving.solution, moved: moving.moved + 1 }
}

fn first_solution(board: Board, wanted: [List<Digit>]) -> Solution? {
  claim (result is none) == not is_on_course(board, wanted)
  claim if result is some(Solution { digits, board: finished }) {
    wanted.has(digits) and finished.builds_on(board) and finished.wins_with(digits)
  }

  solve(board, wanted, limit: 1).first()
}

fn unplaced(board: Board) -> List<Int> {
  claim every piece: Int {
    result.has(piece) == (0 <= piece < board.wires.size and board.spots[piece] is none)
  }

  var pieces = List<Int>()
  for piece, spot in board.spots {
    if spot is none { pieces.push(piece) }
  }

  pieces
}
