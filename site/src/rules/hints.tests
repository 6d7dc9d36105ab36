import ./helpers { at, board_of, muddle, pencil_of }
import ./question { Question }

test "a hint builds on what's placed, if that can be finished" {
  var board = board_of(:two_rising, "DD RDLDR")
  expect board.place(1, at(2, 0))
  expect hint(board, [[1, 5], [1, 2]]) == Hint { advice: :place(0, at(1, 0)), toward: [1, 2] }
}

test "a hint takes off the piece that's in the way, and leaves one that isn't" {
  var board = board_of(:two_rising, "DD RDLDR")
  expect board.place(0, at(1, 0)) and board.place(1, at(2, 0))
  expect hint(board, [[1, 5]]) == Hint { advice: :take_off(1), toward: [1, 5] }
  expect hint(board, [[1, 2]]) is none
}

// This is the fifth round. Moving the first piece makes 1 + 8 = 9, but there's also a distant
// answer that has it just where it is.
test "a hint takes off the one wrong piece, and leaves the four that are right" {
  var board = board_of(:small_sum, "LU DR RDDL DLU RRdLD")
  wanted = solver.answers(board)
  for piece, spot in [at(1, 1), at(4, 0), at(4, 0), at(3, 1), at(1, 2, turns: 3)] {
    expect board.place(piece, spot)
  }

  expect hint(board, wanted) == Hint { advice: :take_off(0), toward: [1, 8, 9] }
  expect board.place(0, at(2, 0, turns: 2)) and board.verdict() == :correct([1, 8, 9])
}

test "hints lead to a win from any muddle, and never take back their own advice" (
  question: Question,
  seed: u8,
) {
  set_time_limit(120s)
  var board = muddle(question, seed, count: 9)
  wanted = solver.answers(Board(question, board.wires))
  var has_placed = false
  for _ in 0..2 * board.wires.size {
    match (hint(board, wanted) else break).advice {
      :place(piece, spot) => {
        expect board.place(piece, spot)
        has_placed = true
      }
      :take_off(piece) => {
        expect not has_placed
        board.lift(piece)
      }
      :rub_out(_) => panic("there's no pencil")
    }
  }

  expect board.verdict() is :correct(_)
}

test "a hint rubs out the leftmost digit that differs from any of the closest answers" {
  board = board_of(:small_sum, "UUrRDD DRU RD DR")
  wanted: List<List<Digit>> = [[1, 7, 8], [3, 4, 7]]
  for (pencil, position, answer) in [
    ("123", 1, 0),
    ("__3", 2, 0),
    ("348", 2, 1),
    // Each answer differs in one position, and it's the later answer that differs on the left.
    ("14_", 0, 1),
  ] {
    expect hint_with(pencil_of(pencil), board, wanted)
      == Hint { advice: :rub_out(position), toward: wanted[answer] }
  }
}

// A position's pencil is blank, any digit, or the digit that one of the answers has there.
type Mark = blank | guess(Digit) | from_answer(u8)

test "hints lead to a win from any muddle and any pencil, and rub out as few digits as can be" (
  question: Question,
  seed: u8,
  marks: [Mark; 6],
) {
  set_time_limit(120s)
  var board = muddle(question, seed, count: 9), pencil = Pencil.blank(question)
  wanted = solver.answers(Board(question, board.wires))
  for position in 0..question.digit_count() {
    pencil.digits[position] = match marks[position] {
      :blank => none
      :guess(digit) => digit
      :from_answer(choice) => wanted[choice % wanted.size][position]
    }
  }

  wrong_counts = wanted.map(answer => {
    List
      .filled_by(answer.size, at => (pencil.digits[at] else answer[at]) != answer[at])
      .count(it => it)
  })

  var rubbed = 0
  for _ in 0..question.digit_count() + 2 * board.wires.size {
    match (hint_with(pencil, board, wanted) else break).advice {
      :place(piece, spot) => expect board.place(piece, spot)
      :take_off(piece) => board.lift(piece)
      :rub_out(position) => {
        pencil.digits[position] = none
        rubbed += 1
      }
    }
  }

  expect board.verdict() is :correct(digits) and pencil.is_in(digits)
  expect rubbed == wrong_counts.min()
}
