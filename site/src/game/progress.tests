import ../rules/helpers { at }
import ../rules/solver
import ../rules/statements { true_statements }

test "each answer is kept once, and the record knows when there are no more" {
  round = Round(2)
  solutions = solver.solve(round.empty_board, true_statements(:two_rising))
  var progress = Progress {}
  for index in [2, 0, 2] { progress.note(round, solutions[index].board) }
  progress.note(round, round.empty_board)
  expect progress.record(2).found == ["1 < 5", "1 < 2"] and not progress.record(2).has_found_all
  progress.note(round, solutions[1].board)
  expect progress.record(2).has_found_all and progress.record(1) == Record {}
}

test "saved spots that break the rules aren't placed" {
  var progress = Progress {}
  progress.records[1] = Record {
    spots: [at(11, 2), none, at(0, 0), at(0, 0, turns: 3, is_flipped: true), at(2, 0)],
  }

  expect progress.board(Round(1)).spots == [none, none, at(0, 0), none]
}

test "a hint toward an answer that's already been found costs no star" {
  round = Round(3)
  var progress = Progress {}
  progress.note(round, solver.solve(round.empty_board, round.answers)[0].board)
  progress.note_hint(round, [3, 1, 2])
  expect progress.record(3).star_count() == 3
}
