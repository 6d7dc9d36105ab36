import ./helpers { at, board_of }

fn written(board: Board) -> List<Text> {
  answers(board).map(digits => board.question.write(digits))
}

// Tries each piece at every spot, with no cleverness, and collects what wins.
fn try_everything(edit board: Board, piece: Int, edit wins: Set<List<Digit>>) {
  if piece == board.wires.size {
    if board.verdict() is :correct(digits) { wins.add(digits) }
    return
  }

  for pose in all_poses {
    for column in 0..2 * board.question.digit_count() {
      for row in 0..=2 {
        if board.place(piece, Spot { pose, column, row }) {
          try_everything(edit board, piece + 1, edit wins)
          board.lift(piece)
        }
      }
    }
  }
}

test "the search finds just what trying everything finds" {
  set_time_limit(120s)
  for (start, is_solvable) in [
    (board_of(:small_sum, "UUrRDD DRU RD DR"), true),
    (board_of(:two_rising, "RDL DRrRU RDL"), true),
    (board_of(:three_rising, "UUrRDL DR RDD"), true),
    (board_of(:two_rising, "RDL RDL DRD"), false),
    (board_of(:three_rising, "DDrRDD RDLDR DD"), false),
  ] {
    var board = copy start, wins = Set<List<Digit>>()
    try_everything(edit board, 0, edit wins)
    expect (wins.size > 0) == is_solvable
    expect Set.of(answers(start)) == wins
  }
}

test "one set of pieces can have several answers" {
  expect written(board_of(:two_rising, "DD RDLDR")) == ["1 < 2", "1 < 5"]
}

test "a placed piece stays where it is" {
  var board = board_of(:two_rising, "DD RDLDR")
  expect board.place(1, at(2, 0)) and written(board) == ["1 < 2"]
  expect board.place(1, at(0, 0)) and written(board) == []
}
