import ../rules/helpers { at, pencil_of }
import ../rules/solver
import ../rules/statements { true_statements }

test "each answer is kept once, and the record knows when there are no more" {
  round = Round(2)
  solutions = solver.solve(round.empty_board, true_statements(:two_rising))
  var progress = Progress {}
  for index in [2, 0, 2] { progress.record_board(round, solutions[index].board) }
  progress.record_board(round, round.empty_board)
  expect progress.record(2).found == ["1 < 5", "1 < 2"] and not progress.record(2).has_found_all
  progress.record_board(round, solutions[1].board)
  expect progress.record(2).has_found_all and progress.record(1) == Record {}
}

test "saved spots that break the rules aren't placed" {
  var progress = Progress {}
  progress.records[1] = Record {
    spots: [at(11, 2), none, at(0, 0), at(0, 0, turns: 3, is_flipped: true), at(2, 0)],
  }

  expect progress.board(Round(1)).spots == [none, none, at(0, 0), none]
}

test "a pencil is kept with its round, through a reload" {
  var progress = Progress()
  progress.record_pencil(Round(1), pencil_of("0_7"))
  progress = json.decode_saved<Progress>(json.encode(progress))
  expect progress.pencil(Round(1)) == pencil_of("0_7")
  expect progress.pencil(Round(2)) == pencil_of("__")
}

test "a saved pencil of the wrong length gets one entry for each position" {
  var progress = Progress()
  progress.records[1] = Record { pencil: [3] }
  progress.records[2] = Record { pencil: [1, none, 5, 5, 5, 5, 5] }
  expect progress.pencil(Round(1)) == pencil_of("3__")
  expect progress.pencil(Round(2)) == pencil_of("1_")
}

test "progress from before there was a pencil keeps everything, and has nothing pencilled" {
  progress = json.decode_saved<Progress>(
    `{"latest_round":2,"records":[[2,{"spots":[`
      + `{"pose":{"turns":0,"is_flipped":false},"column":1,"row":0},null,null],`
      + `"found":["1 < 2"],"hinted":["1 < 2"],"has_found_all":true}]]}`
  )

  expect progress.latest_round == 2 and progress.pencil(Round(2)) == pencil_of("__")
  expect progress.record(2) == Record {
    spots: [at(1, 0), none, none],
    found: ["1 < 2"],
    hinted: ["1 < 2"],
    has_found_all: true,
  }
}

test "a hint toward an answer that's already been found costs no star" {
  round = Round(3)
  var progress = Progress {}
  progress.record_board(round, solver.solve(round.empty_board, round.answers)[0].board)
  progress.record_hint(round, [3, 1, 2])
  expect progress.record(3).star_count() == 3
}

// The first two rounds have two answers and three, so a hint can lead toward one that isn't made.
type EarlyRound = Int where 1 <= it <= 2
type Choice = Int where 0 <= it <= 2

type Step =
  | hint(EarlyRound, Choice)
  | win(EarlyRound, Choice)
  | clear(EarlyRound)
  | start_over(EarlyRound)
  | reload

test "a round has \"No hints\" exactly when a win came before any hint" (steps: List<Step>) {
  rounds = [Round(1), Round(2)]
  wins = rounds.map(round => solver.solve(round.empty_board, round.answers))
  var progress = Progress(), is_win_first = Map<Int, Bool>()
  for step in steps {
    match step {
      :hint(number, choice) => {
        round = rounds[number - 1]
        progress.record_hint(round, round.answers[choice % round.answers.size])
        if not is_win_first.has(number) { is_win_first[number] = false }
      }
      :win(number, choice) => {
        round = rounds[number - 1]
        progress.record_board(round, wins[number - 1][choice % round.answers.size].board)
        if not is_win_first.has(number) { is_win_first[number] = true }
      }
      :clear(number) => progress.record_board(rounds[number - 1], rounds[number - 1].empty_board)
      :start_over(number) => progress.start_over(rounds[number - 1])
      :reload => progress = json.decode_saved<Progress>(json.encode(progress))
    }

    for number in 1..=2 {
      expect progress.record(number).has(:unaided) == (is_win_first.get(number) == true)
    }
  }
}

test "\"Every answer\" is kept, though a round has answers that it didn't have when that was saved" {
  round = Round(2)
  var progress = Progress()
  progress.records[2] = Record { found: ["1 < 7"], has_found_all: true }
  progress.record_board(round, solver.solve(round.empty_board, round.answers)[0].board)
  expect progress.record(2).has(:complete)
}

// The last answer has to be the one that earns it, whatever their order and however they repeat.
test "a round has \"Every answer\" exactly when all have been face up at once" (steps: List<Step>) {
  rounds = [Round(1), Round(2)]
  wins = rounds.map(round => solver.solve(round.empty_board, round.answers))
  written: List<List<Text>> = [["1 + 7 = 8", "3 + 4 = 7"], ["1 < 2", "1 < 3", "1 < 5"]]
  var progress = Progress(), found: List<List<Text>> = [[], []]
  var face_up: List<List<Text>> = [[], []], is_complete = [false, false]
  for step in steps {
    match step {
      :hint(number, _) => progress.record_hint(rounds[number - 1], rounds[number - 1].answers[0])
      :win(number, choice) => {
        (index, which) = (number - 1, choice % written[number - 1].size)
        progress.record_board(rounds[index], wins[index][which].board)
        answer = written[index][which]
        if not found[index].has(answer) { found[index].push(answer) }
        if not face_up[index].has(answer) { face_up[index].push(answer) }
        if face_up[index].size == written[index].size { is_complete[index] = true }
      }
      :clear(number) => progress.record_board(rounds[number - 1], rounds[number - 1].empty_board)
      :start_over(number) => {
        progress.start_over(rounds[number - 1])
        face_up[number - 1] = []
      }
      :reload => progress = json.decode_saved<Progress>(json.encode(progress))
    }

    for index in 0..2 {
      record = progress.record(index + 1)
      expect record.found == found[index] and record.face_up() == face_up[index]
      expect record.has(:won) == not found[index].is_empty()
      expect record.has(:complete) == is_complete[index]
    }
  }
}

test "the show's total leaves out the encores, and there's always a fresh one until the last" {
  var progress = Progress()
  for number in [17, 15, 16, 19] { progress.records[number] = Record { found: ["1 < 2"] } }
  expect progress.show_star_count() == 2 and progress.encores() == [16, 17, 18, 19]
  for number in 16..=9999 { progress.records[number] = Record {} }
  expect progress.encores() == List.filled_by(9984, index => RoundNumber(16 + index))
}

test "progress from before starting over has its answers face up, until their round starts over" {
  var progress = json.decode_saved<Progress>(
    `{"records":[[1,{"found":["3 + 4 = 7"]}],[2,{"spots":[`
      + `{"pose":{"turns":0,"is_flipped":false},"column":1,"row":0},null,null],"pencil":[1,null],`
      + `"found":["1 < 5","1 < 2"],"hinted":["1 < 3"],"has_found_all":false}]]}`
  )

  round = Round(2)
  expect progress.record(2).face_up() == ["1 < 5", "1 < 2"]
  expect progress.record(2).wanted(round) == [[1, 3]]
  progress.start_over(round)
  expect progress.record(2).face_up() == [] and progress.record(2).wanted(round) == round.answers
  expect progress.board(round) == round.empty_board and progress.pencil(round) == pencil_of("__")
  expect progress.record(2).star_count() == 2 and progress.record(1).face_up() == ["3 + 4 = 7"]
}

test "starting an encore over lists no more encores and no fewer, whether or not it was begun" {
  var progress = Progress()
  progress.record_pencil(Round(20), pencil_of("6___"))
  for number in [16, 20, 21] { progress.start_over(Round(number)) }
  expect progress.encores() == [16, 20]
}

// Earlier versions of the page read this text too, so none of it may change.
test "hints, answers and starting over are stored in the form that they've always had" {
  round = Round(2)
  wins = solver.solve(round.empty_board, round.answers)
  var progress = Progress()
  for toward in [1, 1, 2] { progress.record_hint(round, round.answers[toward]) }
  for index in [0, 1, 0] { progress.record_board(round, wins[index].board) }
  progress.record_board(round, round.empty_board)
  expect json.encode(progress)
    == `{"latest_round":1,"records":[[2,{"spots":[null,null,null],`
      + `"pencil":[],"found":["1 < 2","1 < 3"],"hinted":["1 < 3","1 < 5","1 < 2"],`
      + `"has_found_all":false,"start_over_count":0,"found_again":[]}]]}`

  progress.start_over(round)
  for index in [2, 0, 2] { progress.record_board(round, wins[index].board) }
  progress.record_board(round, round.empty_board)
  expect json.encode(progress)
    == `{"latest_round":1,"records":[[2,{"spots":[null,null,null],`
      + `"pencil":[],"found":["1 < 2","1 < 3","1 < 5"],"hinted":["1 < 3","1 < 5","1 < 2"],`
      + `"has_found_all":false,"start_over_count":1,"found_again":["1 < 5","1 < 2"]}]]}`
}
