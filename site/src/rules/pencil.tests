import ./helpers { at, board_of, muddle, pencil_of }

// These are the first round's pieces, which make 1 + 7 = 8 and 3 + 4 = 7.
fn first_round() -> Board { board_of(:small_sum, "UUrRDD DRU RD DR") }

test "the tally counts true statements, whether or not the pieces can make them" {
  board = first_round()
  expect board.bar_count() == 12
  for (text, bars, fits) in [
    ("___", 0, 8),
    ("34_", 9, 1),
    ("348", 16, 0),
    ("347", 12, 1),
    ("123", 12, 1),
    ("112", 9, 0),
  ] {
    pencil = pencil_of(text)
    expect (text, pencil.bar_count(), pencil.fitting(board).size) == (text, bars, fits)
  }
}

test "a digit clashes when a placed bar isn't in its form, and a blank never does" {
  var board = first_round()
  expect board.place(0, at(1, 2))
  expect [0, 1, 2].map(position => pencil_of("347").clashes(board, position))
    == [false, true, false]
  expect not pencil_of("3_7").clashes(board, 1)
  expect pencil_of("347").fitting(board).size == 0
  expect pencil_of("1__").fitting(board).has([1, 7, 8])
}

// Counted by hand, so as not to share the table of forms.
const bars_in: List<Int> = [6, 2, 5, 5, 4, 5, 6, 3, 7, 6]

type Placed = Int where 0 <= it <= 3
type Guesses = List<(Position, Digit)> where it.size <= 3

test "the tally is what a count by hand gives" (
  question: Question,
  seed: u8,
  placed: Placed,
  guesses: Guesses,
) {
  set_time_limit(120s)
  board = muddle(question, seed, placed)
  size = question.digit_count()
  var pencil = Pencil.blank(question)
  for (position, digit) in guesses { pencil.digits[position % size] = digit }

  offered = List.filled_by(size, position => board.candidates(position))
  piece_bars = board.wires.sum(wire => wire.strokes.count(stroke => not stroke.is_link))
  var count = 0
  for statement in true_statements(question) {
    var fits = statement.sum(digit => bars_in[digit]) == piece_bars
    for position, digit in statement {
      if not offered[position].has(digit) { fits = false }
      if (pencil.digits[position] else digit) != digit { fits = false }
    }

    if fits { count += 1 }
  }

  expect pencil.fitting(board).size == count
  expect pencil.bar_count() == pencil.digits.sum(it => it.map(digit => bars_in[digit]) else 0)
}
