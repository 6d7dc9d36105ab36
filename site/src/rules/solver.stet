// Searches for ways to finish a board. Its spots are put on a real board, and the board's own
// verdict decides. The proof that it misses no answer is in proofs/solver.stet.
import ./bar_sets { Bars, Bit, are_disjoint, bars_of, covered, has, is_within, max_bars, without }
import ./board { Board, fits_on_the_way, lines_up }
import ./digits { Digit }
import ./grid { Spot, all_poses }
import ./spots { open_spots }
import ./statements { true_statements }

part proofs/solver

// One way to lay a piece that's still off the display.
data Laying { piece: Int, spot: Spot, bars: Bars }

pub data Solution { digits: List<Digit>, board: Board }

// Whether some way of placing the rest of the pieces wins with this statement.
pub spec fn can_win(board: Board, statement: List<Digit>) -> Bool {
  any finished: Board { finished.builds_on(board) and finished.wins_with(statement) }
}

// Finds one solution for each of these statements that can be made without moving a placed piece,
// and stops once it has `limit` of them.
pub fn solve(
  board: Board,
  statements: [List<Digit>],
  limit: Int = Int.max_value(),
) -> List<Solution> {
  claim every solution in result { solution.board.verdict() == :correct(solution.digits) }
  claim every solution in result {
    solution.board.builds_on(board)
      and solution.board.wins_with(solution.digits)
      and statements.has(solution.digits)
  }

  claim every statement in statements {
    if can_win(board, statement) {
      result.size >= limit or any solution in result { solution.digits == statement }
    }
  }

  search = Search(board)
  var solutions = List<Solution>()
  for statement in statements {
    if solutions.size >= limit { break }
    finished = search.finish(board, statement) else continue
    if finished.verdict() == :correct(statement) {
      solutions.push(Solution { digits: statement, board: finished })
    }
  }

  solutions
}

// Every true statement that the board can still make.
pub fn answers(board: Board) -> List<List<Digit>> {
  claim every statement: List<Digit> { result.has(statement) == can_win(board, statement) }

  solve(board, true_statements(board.question)).map(solution => solution.digits)
}

// The layings are filed under the first bar that they cover.
type Layings = List<List<Laying>>

type Search { lit: Bars, bar_count: Int, layings: Layings }

fn Search.new(board: Board) -> Search {
  claim result.is_for(board)

  var layings = Layings.filled(max_bars, [])
  for piece in 0..board.wires.size {
    invariant are_layings_of(board, layings)
    invariant every earlier in 0..piece { has_every_laying(board, layings, earlier) }

    if board.spots[piece] is none { file_layings(edit layings, board, piece) }
  }

  Search { lit: bar_sets.lit(board), bar_count: board.wires.sum(wire => wire.bars.size), layings }
}

fn file_layings(edit layings: Layings, board: Board, piece: Int) {
  proved require 0 <= piece < board.wires.size and board.spots[piece] is none
  proved require are_layings_of(board, layings)
  claim are_layings_of(board, layings) and keeps_filed(old layings, layings)
  claim has_every_laying(board, layings, piece)

  wire = board.wires[piece]
  spots = all_poses.flat_map(pose => open_spots(board, piece, pose))
  prove every spot: Spot { spots.has(spot) == board.has_room(piece, spot) } by {
    grid.no_pose_is_left_out(spot.pose)
  }

  for done, spot in spots {
    invariant are_layings_of(board, layings) and keeps_filed(old layings, layings)
    invariant every earlier in 0..done { is_filed(layings, piece, covered(wire, spots[earlier])) }

    bars = covered(wire, spot)
    edit filed = layings[bar_sets.first(bars)]

    // A symmetrical piece covers the same bars in several poses.
    if not filed.any(other => other.piece == piece and other.bars == bars) {
      filed.push(Laying { piece, spot, bars })
    }
  }
}

fn Search.finish(self, board: Board, statement: List<Digit>) -> Board? {
  proved require @is_for(board)
  claim if result is some(finished) { finished.builds_on(board) and finished.makes(statement) }
  claim every goal: Board {
    if goal.builds_on(board) and goal.makes(statement) { result is not none }
  }

  proof goals_pass_each_test(self, board, statement)
  if bar_sets.spelling_size(statement) != @bar_count { return none }
  if statement.size != board.question.digit_count() { return none }
  wanted = bar_sets.spelling(statement)
  if not is_within(@lit, wanted) { return none }

  var chosen = List<Laying>()
  if not @cover(without(wanted, @lit), edit chosen) { return none }
  finished = with_layings(board, chosen)
  proof bar_sets.makes_by_bits(finished, statement)
  finished
}

// Some piece has to cover the first dark bar, so this tries each that could.
fn Search.cover(self, dark: Bars, edit chosen: List<Laying>) -> Bool {
  proved require is_a_choice(@layings, chosen)
  proved require every laying in chosen { are_disjoint(laying.bars, dark) }
  claim if result {
    is_a_choice(@layings, chosen) and adds(old chosen, chosen, dark)
  }

  claim if not result {
    chosen == old chosen and not can_cover(@layings, dark, chosen)
  }

  if bar_sets.is_empty(dark) { return true }
  filed = @layings[bar_sets.first(dark)]
  for done, laying in filed {
    invariant chosen == old chosen and are_dead_ends(@layings, filed[..done], dark, chosen)

    if not is_within(laying.bars, dark) or chosen.any(other => other.piece == laying.piece) {
      continue
    }

    chosen.push(laying)
    proof goals_stay_in_reach(@layings, dark, old chosen, laying, chosen)
    if @cover(without(dark, laying.bars), edit chosen) { return true }
    _ = chosen.pop()
  }

  proof goals_need_the_first_bar(@layings, dark, chosen)
  false
}

fn with_layings(board: Board, chosen: [Laying]) -> Board {
  spec lit = bar_sets.lit(board)
  proved require are_apart(chosen)
  proved require every it in chosen { is_laying_of(board, it) and are_disjoint(it.bars, lit) }
  claim result.builds_on(board) and lights(board, result, chosen)

  var finished = board
  for done, laying in chosen {
    invariant finished.builds_on(board) and lights(board, finished, chosen[..done])
    invariant every later in done..chosen.size { finished.spots[chosen[later].piece] is none }

    spec before = finished
    proof bar_sets.fits_by_bits(finished, laying.piece, laying.spot)
    _ = finished.place(laying.piece, laying.spot)
    proof bar_sets.placing_lights(before, finished, laying.piece, laying.spot)
  }

  finished
}
