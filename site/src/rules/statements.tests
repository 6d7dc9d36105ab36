// Every row of digits of this length, in numerical order.
fn every_row(length: Int) -> List<List<Digit>> {
  List.filled_by(10.pow(length), number => {
    List.filled_by(length, place => Digit(number / 10.pow(length - 1 - place) % 10))
  })
}

test "the list has just the true statements" {
  set_time_limit(120s)
  for question in Question.all {
    expected = every_row(question.digit_count()).filter(digits => question.is_true(digits))
    expect true_statements(question) == expected
  }
}

expect true_statements(:small_sum).size == 55
expect true_statements(:four_rising).size == 210

// An answer is saved as it's written, so finding one of two that looked alike would count for both.
test "no two true statements are written alike" {
  for question in Question.all {
    statements = true_statements(question)
    expect Set.of(statements.map(digits => question.write(digits))).size == statements.size
  }
}
