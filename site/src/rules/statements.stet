// Lists the true statements that a question has.
import ./digits { Digit, all_digits }
import ./question { Question }

// They come in numerical order. A statement is its digits, from left to right.
pub fn true_statements(question: Question) -> List<List<Digit>> {
  var starts: List<List<Digit>> = [[]]
  if question.relation == :rising {
    for _ in question.widths { starts = extended(starts).filter(ends_rising) }
    return starts
  }

  // An equation's result follows from the rest, so only the rest has to be tried.
  for _ in 0..question.start(question.widths.size - 1) { starts = extended(starts) }
  starts.filter_map(start => completed(question, start))
}

fn extended(starts: [List<Digit>]) -> List<List<Digit>> {
  starts.flat_map(start => all_digits.map(digit => start + [digit]))
}

// Rising numbers all have one digit.
fn ends_rising(digits: [Digit]) -> Bool {
  [.., before, last] = digits else return true
  before < last
}

fn completed(question: Question, start: List<Digit>) -> List<Digit>? {
  value = try question.left_side(start)
  if question.widths.last() == 1 { return start + [try Digit.of(value)] }
  start + [try Digit.of(value.floor_div(10)), value.floor_mod(10)]
}
