// What a round can demand of the display, and whether some digits meet that demand.
import ./digits { Digit }
import ./grid { DigitCount }

pub table Relation | sign: Str {
  rising           | "<"
  sum              | "+"
  difference       | "−"
  product          | "×"
  quotient         | "÷"
}

// `widths` gives the number of digits in each number. In an equation, the last one is the result.
pub table Question | relation: Relation | widths: List<Int> | demand: Str {
  two_rising       | :rising            | [1, 1]            | "Make two numbers in rising order"
  three_rising     | :rising            | [1, 1, 1]         | "Make three numbers in rising order"
  four_rising      | :rising            | [1, 1, 1, 1]      | "Make four numbers in rising order"
  five_rising      | :rising            | [1, 1, 1, 1, 1]   | "Make five numbers in rising order"
  small_sum        | :sum               | [1, 1, 1]         | "Make a correct sum"
  carrying_sum     | :sum               | [1, 1, 2]         | "Make two numbers add up"
  triple_sum       | :sum               | [1, 1, 1, 2]      | "Make three numbers add up"
  long_sum         | :sum               | [2, 2, 2]         | "Make a correct long sum"
  small_take_away  | :difference        | [1, 1, 1]         | "Make a correct subtraction"
  take_away        | :difference        | [2, 1, 2]         | "Take one number away from another"
  long_take_away   | :difference        | [2, 2, 2]         | "Make a correct long subtraction"
  times_table      | :product           | [1, 1, 2]         | "Make a line of the times tables"
  long_product     | :product           | [2, 1, 2]         | "Make a correct multiplication"
  division         | :quotient          | [2, 1, 1]         | "Make a division with nothing left over"
}

pub fn Question.digit_count(self) -> DigitCount { @widths.sum() }

// Each question, written out as it reads on the display.
pub spec fn reads_true(question: Question, d: [Digit]) -> Bool {
  match question {
    :two_rising => d[0] < d[1]
    :three_rising => d[0] < d[1] < d[2]
    :four_rising => d[0] < d[1] < d[2] < d[3]
    :five_rising => d[0] < d[1] < d[2] < d[3] < d[4]
    :small_sum => d[0] + d[1] == d[2]
    :carrying_sum => d[0] + d[1] == 10 * d[2] + d[3]
    :triple_sum => d[0] + d[1] + d[2] == 10 * d[3] + d[4]
    :long_sum => (10 * d[0] + d[1]) + (10 * d[2] + d[3]) == 10 * d[4] + d[5]
    :small_take_away => d[0] - d[1] == d[2]
    :take_away => (10 * d[0] + d[1]) - d[2] == 10 * d[3] + d[4]
    :long_take_away => (10 * d[0] + d[1]) - (10 * d[2] + d[3]) == 10 * d[4] + d[5]
    :times_table => d[0] * d[1] == 10 * d[2] + d[3]
    :long_product => (10 * d[0] + d[1]) * d[2] == 10 * d[3] + d[4]
    :division => d[2] != 0 and 10 * d[0] + d[1] == d[2] * d[3]
  }
}

// A number may begin with a zero, since 3 + 4 = 07 is true.
pub fn Question.is_true(self, digits: [Digit]) -> Bool {
  require digits.size == @digit_count()
  claim result == reads_true(self, digits)

  if @relation == :rising { return @is_rising(digits) }
  @left_side(digits) == @number(digits, @widths.size - 1)
}

// What the left side of an equation comes to, if that's a whole number. It reads only the digits
// before the equals sign.
pub fn Question.left_side(self, digits: [Digit]) -> Int? {
  (a, b) = (@number(digits, 0), @number(digits, 1))
  match @relation {
    :rising => none
    :sum => a + b + (if @widths.size == 4 { @number(digits, 2) } else { 0 })
    :difference => a - b
    :product => a * b
    :quotient => if b != 0 and a % b == 0 { a / b } else { none }
  }
}

fn Question.is_rising(self, digits: [Digit]) -> Bool {
  for index in 1..@widths.size {
    if @number(digits, index - 1) >= @number(digits, index) { return false }
  }

  true
}

// The position of a number's first digit.
pub fn Question.start(self, index: Int) -> Int { @widths[..index].sum() }

fn Question.number(self, digits: [Digit], index: Int) -> Int {
  first = @start(index)
  if @widths[index] == 1 { digits[first] } else { 10 * digits[first] + digits[first + 1] }
}

pub fn Question.has_sign_after(self, position: Int) -> Bool {
  for index in 1..@widths.size {
    if @start(index) == position + 1 { return true }
  }

  false
}

// The sign that stands before a number other than the first.
pub fn Question.sign_before(self, index: Int) -> Str {
  if @relation != :rising and index == @widths.size - 1 { "=" } else { @relation.sign }
}

// The statement as it's written, such as "7 + 5 = 12".
pub fn Question.write(self, digits: [Digit]) -> Text {
  var text = ""
  for index, width in @widths {
    if index > 0 { text.add(" {@sign_before(index)} ") }
    for digit in digits[@start(index)..@start(index) + width] { text.add("{digit}") }
  }

  text
}

// The statement with nothing filled in, such as "?+?=??".
pub fn Question.blanks(self) -> Text {
  @write(List.filled(@digit_count(), Digit(0))).replace("0", "?").replace(" ", "")
}
