test "a statement is written with its signs between its numbers" {
  expect Question.three_rising.write([1, 4, 9]) == "1 < 4 < 9"
  expect Question.triple_sum.write([9, 8, 7, 2, 4]) == "9 + 8 + 7 = 24"
  expect Question.take_away.write([1, 2, 5, 0, 7]) == "12 − 5 = 07"
  expect Question.long_product.write([1, 3, 7, 9, 1]) == "13 × 7 = 91"
  expect Question.division.write([5, 6, 7, 8]) == "56 ÷ 7 = 8"
}

test "equal numbers aren't rising" {
  expect Question.four_rising.is_true([0, 3, 4, 9])
  expect not Question.four_rising.is_true([0, 3, 3, 9])
  expect not Question.four_rising.is_true([0, 3, 9, 4])
}

test "a number may begin with a zero" {
  expect Question.carrying_sum.is_true([3, 4, 0, 7])
  expect Question.long_sum.is_true([0, 0, 0, 0, 0, 0])
}

test "a division leaves nothing over, and is never by zero" {
  expect Question.division.is_true([5, 6, 7, 8])
  expect Question.division.is_true([0, 0, 7, 0])
  expect not Question.division.is_true([5, 7, 7, 8])
  expect not Question.division.is_true([0, 0, 0, 5])
}

// Any number that has two positions may be one like 06, which nobody would call two digits.
test "a question doesn't count digits where a number may begin with a zero" {
  padded = Question.all.filter(question => question.widths.has(2))
  expect padded.filter(question => question.demand.contains("digit")) == []
}
