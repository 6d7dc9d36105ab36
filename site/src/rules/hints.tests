import random
import ./cutter
import ./grid { all_poses }
import ./helpers { at, board_of }
import ./question { Question }
import ./spots { open_spots }

test "a hint builds on what's placed, if that can be finished" {
  var board = board_of(:two_rising, "DD RDLDR")
  expect board.place(1, at(2, 0))
  expect hint(board, [[1, 5], [1, 2]]) == Hint { advice: :place(0, at(1, 0)), toward: [1, 2] }
}

test "a hint takes off the piece that's in the way, and leaves one that isn't" {
  var board = board_of(:two_rising, "DD RDLDR")
  expect board.place(0, at(1, 0)) and board.place(1, at(2, 0))
  expect hint(board, [[1, 5]]) == Hint { advice: :take_off(1), toward: [1, 5] }
  expect hint(board, [[1, 2]]) is none
}

// This is the fifth round. Moving the first piece makes 1 + 8 = 9, but there's also a distant
// answer that has it just where it is.
test "a hint takes off the one wrong piece, and leaves the four that are right" {
  var board = board_of(:small_sum, "LU DR RDDL DLU RRdLD")
  wanted = solver.answers(board)
  for piece, spot in [at(1, 1), at(4, 0), at(4, 0), at(3, 1), at(1, 2, turns: 3)] {
    expect board.place(piece, spot)
  }

  expect hint(board, wanted) == Hint { advice: :take_off(0), toward: [1, 8, 9] }
  expect board.place(0, at(2, 0, turns: 2)) and board.verdict() == :correct([1, 8, 9])
}

test "hints lead to a win from any muddle, and never take back their own advice" (
  question: Question,
  seed: u8,
) {
  set_time_limit(120s)
  var board = cutter.make_puzzle(question, seed), rng = random.new(seed)
  wanted = solver.answers(board)
  for piece in 0..board.wires.size {
    pose = all_poses[rng.below(8)]
    if rng.choice(open_spots(board, piece, pose)) is some(spot) { _ = board.place(piece, spot) }
  }

  var has_placed = false
  for _ in 0..2 * board.wires.size {
    match (hint(board, wanted) else break).advice {
      :place(piece, spot) => {
        expect board.place(piece, spot)
        has_placed = true
      }
      :take_off(piece) => {
        expect not has_placed
        board.lift(piece)
      }
    }
  }

  expect board.verdict() is :correct(_)
}
