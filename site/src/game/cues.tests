import ../rules/cutter { max_pieces }
import ../rules/helpers { at, board_of }

test "a piece chimes going on and off, and the last one gets a fanfare or the buzzer" {
  empty = board_of(:two_rising, "DD RDD")
  var one = copy empty
  expect one.place(1, at(2, 0))
  var right = copy one, wrong = copy one
  expect right.place(0, at(1, 0)) and wrong.place(0, at(0, 0))

  expect tune(empty, one) == [Note { pitch: 0 }] and tune(right, one) == taken_off
  expect tune(one, right) == fanfare and tune(one, wrong) == buzzer
}

expect scale.size >= max_pieces
