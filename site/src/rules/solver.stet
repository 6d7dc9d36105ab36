// Searches for ways to finish a board. The search only proposes: its spots are put on a real
// board, and the board's own verdict decides.
import ./board { Board }
import ./digits { Digit, all_digits, form }
import ./grid { Spot, all_poses, bar_at, max_digits }
import ./spots { open_spots }
import ./statements { true_statements }
import ./wire { Wire }

// A set of the display's bars, with seven bits for each digit.
type Bars = Int

const bars_per_digit = 7

// One way to lay a piece that's still off the display.
data Laying { piece: Int, spot: Spot, bars: Bars }

pub data Solution { digits: List<Digit>, board: Board }

// Finds one solution for each of these statements that can be made without moving a placed piece,
// and stops once it has `limit` of them.
pub fn solve(
  board: Board,
  statements: [List<Digit>],
  limit: Int = Int.max_value(),
) -> List<Solution> {
  claim every solution in result { solution.board.verdict() == :correct(solution.digits) }

  search = Search(board)
  var solutions = List<Solution>()
  for statement in statements {
    if solutions.size >= limit { break }
    finished = search.finish(board, statement) else continue
    if finished.verdict() == :correct(statement) {
      solutions.push(Solution { digits: statement, board: finished })
    }
  }

  solutions
}

// Every true statement that the board can still make.
pub fn answers(board: Board) -> List<List<Digit>> {
  solve(board, true_statements(board.question)).map(solution => solution.digits)
}

type Search {
  lit: Bars,
  bar_count: Int,
  // The layings are filed under the first bar that they cover.
  layings: List<List<Laying>>,
}

fn Search.new(board: Board) -> Search {
  var lit = 0, layings = List<List<Laying>>.filled(max_digits * bars_per_digit, [])
  for piece, wire in board.wires {
    if board.spots[piece] is some(spot) {
      lit |= covered(wire, spot)
      continue
    }

    for spot in all_poses.flat_map(pose => open_spots(board, piece, pose)) {
      bars = covered(wire, spot)
      edit filed = layings[bars.trailing_zeros()]

      // A symmetrical piece covers the same bars in several poses.
      if not filed.any(other => other.piece == piece and other.bars == bars) {
        filed.push(Laying { piece, spot, bars })
      }
    }
  }

  Search { lit, bar_count: board.wires.sum(wire => wire.bars.size), layings }
}

fn Search.finish(self, board: Board, statement: [Digit]) -> Board? {
  if statement.sum(digit => form_sizes[digit]) != @bar_count { return none }
  var wanted = 0
  for position, digit in statement { wanted |= form_bars[digit] << (position * bars_per_digit) }
  if @lit & ~wanted != 0 { return none }

  var chosen = List<Laying>()
  if not @cover(wanted & ~@lit, edit chosen) { return none }
  var finished = board
  for laying in chosen { _ = finished.place(laying.piece, laying.spot) }
  finished
}

// Some piece has to cover the first dark bar, so this tries each that could.
fn Search.cover(self, dark: Bars, edit chosen: List<Laying>) -> Bool {
  if dark == 0 { return true }
  for laying in @layings[dark.trailing_zeros()] {
    if laying.bars & ~dark != 0 or chosen.any(other => other.piece == laying.piece) { continue }
    chosen.push(laying)
    if @cover(dark & ~laying.bars, edit chosen) { return true }
    _ = chosen.pop()
  }

  false
}

const form_bars: List<Bars> = all_digits.map(digit => form(digit).sum(bar => 1 << Int(bar)))
const form_sizes: List<Int> = all_digits.map(digit => form(digit).size)

fn covered(wire: Wire, spot: Spot) -> Bars {
  wire.bars.sum(own => {
    (position, bar) = bar_at(spot.apply(own))
    1 << (position * bars_per_digit + Int(bar))
  })
}
