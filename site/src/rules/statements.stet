// Lists the true statements that a question has.
import ./digits { Digit, all_digits }
import ./question { Question, reads_true }

// They come in numerical order. A statement is its digits, from left to right.
pub fn true_statements(question: Question) -> List<List<Digit>> {
  claim every digits: List<Digit> {
    result.has(digits) == (digits.size == question.digit_count() and reads_true(question, digits))
  }

  var starts: List<List<Digit>> = [[]]
  if question.relation == :rising {
    for length in 0..question.widths.size {
      invariant every row: List<Digit> {
        starts.has(row) == (row.size == length and every i in 1..row.size { row[i - 1] < row[i] })
      }

      starts = extended(starts).filter(ends_rising)
    }

    return starts
  }

  // An equation's result follows from the rest, so only the rest has to be tried.
  left_count = question.start(question.widths.size - 1)
  prove 0 <= left_count <= question.digit_count() by { cases question }
  for length in 0..left_count {
    invariant every row: List<Digit> { starts.has(row) == (row.size == length) }

    starts = extended(starts)
  }

  statements = starts.filter_map(start => completed(question, start))
  prove every start in starts {
    if completed(question, start) is some(digits) { statements.has(digits) }
  }

  prove every digits: List<Digit> {
    if digits.size == question.digit_count() and reads_true(question, digits) {
      statements.has(digits)
    }
  } by {
    prove starts.has(digits[..left_count])
  }

  statements
}

fn extended(starts: [List<Digit>]) -> List<List<Digit>> {
  claim every row: List<Digit> {
    result.has(row) == (row.size > 0 and starts.has(row[..row.size - 1]))
  }

  starts.flat_map(start => all_digits.map(digit => start + [digit]))
}

// Rising numbers all have one digit.
fn ends_rising(digits: [Digit]) -> Bool {
  [.., before, last] = digits else return true
  before < last
}

fn completed(question: Question, start: List<Digit>) -> List<Digit>? {
  proved require question.relation != :rising
    and start.size == question.start(question.widths.size - 1)
  claim every digits: List<Digit> {
    (result == digits)
      == (digits.size == question.digit_count()
        and digits[..start.size] == start
        and reads_true(question, digits))
  }

  value = try question.left_side(start)
  if question.widths.last() == 1 { return start + [try Digit.of(value)] }
  start + [try Digit.of(value.floor_div(10)), value.floor_mod(10)]
}
