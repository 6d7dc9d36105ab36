import ./helpers { at, board_of }

test "a piece has to lie wholly on the display's bars" {
  board = board_of(:two_rising, "RD")
  expect board.fits(0, at(0, 0)) and board.fits(0, at(2, 1))
  expect not board.fits(0, at(1, 0))
  expect not board.fits(0, at(0, 2))
  expect not board.fits(0, at(4, 0))
}

test "a link has to bridge a gap between two digits" {
  board = board_of(:two_rising, "DrU")
  expect board.fits(0, at(1, 0)) and board.fits(0, at(1, 1))
  expect not board.fits(0, at(0, 0))
  expect not board.fits(0, at(1, 0, turns: 1))
}

test "a bar can't be covered twice, but a piece isn't in its own way" {
  var board = board_of(:two_rising, "RD DL")
  expect board.place(0, at(0, 0))
  expect not board.place(1, at(1, 0)) and board.spots[1] is none
  expect board.place(0, at(1, 0, is_flipped: true))
  expect board.place(1, at(1, 0))
  expect board.lit_bars(0) == [:top, :upper_left, :upper_right, :middle]
}

test "a piece that spans two digits narrows down both, until it's lifted" {
  var board = board_of(:three_rising, "UrD")
  expect board.place(0, at(1, 2))
  expect board.candidates(0) == [0, 1, 3, 4, 5, 6, 7, 8, 9]
  expect board.candidates(1) == [0, 2, 6, 8]
  expect board.candidates(2) == all_digits
  board.lift(0)
  expect board.candidates(1) == all_digits
}

test "the same two pieces can be right, wrong or not digits at all" {
  var board = board_of(:two_rising, "DD RDD")
  expect board.place(0, at(1, 0)) and board.verdict() == :unfinished
  expect board.place(1, at(2, 0)) and board.verdict() == :correct([1, 7])
  expect board.place(0, at(0, 0)) and board.verdict() == :broken_digit
  board.lift(0)
  expect board.place(1, at(0, 0)) and board.place(0, at(3, 0))
  expect board.verdict() == :untrue([7, 1])
}

test "a true statement doesn't win while a piece is left over" {
  var board = board_of(:two_rising, "DD RDD RD")
  expect board.place(0, at(1, 0)) and board.place(1, at(2, 0))
  expect board.digit_at(0) == 1 and board.digit_at(1) == 7
  expect board.verdict() == :unfinished
}
