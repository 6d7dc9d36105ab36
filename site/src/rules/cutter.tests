test "every question gets puzzles that can be won, of wires that each lie on one or two digits" {
  set_time_limit(120s)
  for question in Question.all {
    for seed in 0..5 {
      board = make_puzzle(question, seed)
      expect 1 <= solver.answers(board).size <= max_answers
      expect question.digit_count() < board.wires.size <= max_pieces
      expect board.wires.any(wire => wire.links.size == 1)
      for wire in board.wires {
        expect 2 <= wire.bars.size <= longest_wire and wire.links.size <= 1
        expect wire.strokes.first()?.is_link == false and wire.strokes.last()?.is_link == false
      }
    }
  }
}

// This checks the search too, at sizes that are too large to try everything.
test "the statement that was cut up is always among the answers" (question: Question, seed: u16) {
  set_time_limit(120s)
  var rng = random.new(seed)
  statements = true_statements(question)
  for _ in 0..20 {
    digits = statements[rng.below(statements.size)]
    wires = cut_up(question, digits, edit rng) else continue
    board = Board(question, scrambled(wires, edit rng))
    expect solver.solve(board, [digits]).size == 1
  }
}

test "a seed always gives the same puzzle" {
  expect make_puzzle(:times_table, 7) == make_puzzle(:times_table, 7)
  expect make_puzzle(:times_table, 7) != make_puzzle(:times_table, 8)
}
