fn answers_of(round: Round) -> Text { round.answers.map(it => round.write(it)).join(", ") }

test "the show's rounds have these answers" {
  expect List.filled_by(show_length, index => answers_of(Round(index + 1))) == [
    "1 + 7 = 8, 3 + 4 = 7",
    "1 < 2, 1 < 3, 1 < 5",
    "3 − 1 = 2",
    "1 < 4 < 8",
    "1 + 8 = 9, 5 + 4 = 9, 8 + 1 = 9",
    "1 < 3 < 6 < 7, 1 < 5 < 6 < 7",
    "2 + 9 = 11, 6 + 5 = 11",
    "7 × 3 = 21",
    "18 ÷ 2 = 9, 18 ÷ 3 = 6, 18 ÷ 6 = 3, 18 ÷ 9 = 2",
    "21 − 2 = 19, 21 − 9 = 12",
    "1 + 7 + 5 = 13, 5 + 1 + 7 = 13",
    "1 < 3 < 6 < 7 < 9, 1 < 5 < 6 < 7 < 9",
    "12 × 6 = 72",
    "67 − 18 = 49, 67 − 19 = 48, 67 − 48 = 19, 67 − 49 = 18",
    "26 + 17 = 43",
  ]
}

test "every round can be won" (number: RoundNumber) {
  set_time_limit(120s)
  expect not Round(number).answers.is_empty()
}

expect title(15) == "Round 15" and title(16) == "Encore 1"
expect next(15) == 16 and next(9999) == 1
