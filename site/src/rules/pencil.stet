// The player's guess. It's only a note, so the board knows nothing of it.
import ./bar_sets { spelling_size }
import ./board { Board }
import ./digits { Bar, Digit, is_in_form }
import ./grid { Position, max_digits }
import ./question { Question, reads_true }
import ./statements { true_statements }

// `digits` has an entry for each position, which is none where that's blank.
pub data Pencil { digits: List<Digit?> }

pub fn Pencil.blank(question: Question) -> Pencil {
  claim result.digits.size == question.digit_count() and result.is_blank()

  Pencil { digits: List<Digit?>.filled(question.digit_count(), none) }
}

pub fn Pencil.is_blank(self) -> Bool { @digits.all(digit => digit is none) }

// Whether the pencil has one digit there and the statement another. A blank never differs.
pub fn Pencil.differs_at(self, position: Int, statement: [Digit]) -> Bool {
  // The claims about hints are in terms of this function, so they'd share a slip in it.
  claim result == (@digits[position] is some(digit) and statement.get(position) != digit)

  digit = @digits[position] else return false
  statement.get(position) != digit
}

pub fn Pencil.difference_count(self, statement: [Digit]) -> Int {
  claim result == range_list(0, @digits.size).count(position => @differs_at(position, statement))

  var count = 0
  for position in 0..@digits.size {
    if @differs_at(position, statement) { count += 1 }
  }

  count
}

// Whether the statement has every pencilled digit in its place.
pub fn Pencil.is_in(self, statement: [Digit]) -> Bool {
  claim result == every position, pencilled in @digits {
    if pencilled is some(digit) { position < statement.size and statement[position] == digit }
  }

  for position in 0..@digits.size {
    if @differs_at(position, statement) { return false }
  }

  true
}

pub fn Pencil.clashes(self, board: Board, position: Position) -> Bool {
  claim result
    == (@digits[position] is some(digit)
      and any bar: Bar { board.is_lit(position, bar) and not is_in_form(bar, digit) })

  digit = @digits[position] else return false
  not board.could_become(position, digit)
}

pub fn Pencil.bar_count(self) -> Int { spelling_size(@digits.filter_map(digit => digit)) }

// The true statements that the tally counts. The pieces needn't be able to make them.
pub fn Pencil.fitting(self, board: Board) -> Set<List<Digit>> {
  claim every statement: List<Digit> {
    result.has(statement)
      == (statement.size == board.question.digit_count()
        and reads_true(board.question, statement)
        and @is_in(statement)
        and (every position, digit in statement { board.could_become(position, digit) })
        and spelling_size(statement) == board.wires.sum(wire => wire.bars.size))
  }

  // A guess that could still win by adding pieces is never counted out.
  claim every finished: Board {
    every statement: List<Digit> {
      if finished.builds_on(board) and finished.wins_with(statement) and @is_in(statement) {
        result.has(statement) and result.size > 0
      }
    }
  }

  proof wins_fit(board)

  bar_count = board.bar_count()
  Set.of(true_statements(board.question).filter(statement => {
    spelling_size(statement) == bar_count and @is_in(statement) and is_offered(board, statement)
  }))
}

// A win lights every bar of every piece, and has the placed bars in its digits.
proof fn wins_fit(board: Board) {
  claim every finished: Board {
    every statement: List<Digit> {
      if finished.builds_on(board) and finished.makes(statement) {
        spelling_size(statement) == board.wires.sum(wire => wire.bars.size)
          and every position, digit in statement { board.could_become(position, digit) }
      }
    }
  } by {
    bar_sets.spells_by_bits(finished, statement)
    bar_sets.all_placed_by_count(finished)
  }
}

fn is_offered(board: Board, statement: [Digit]) -> Bool {
  require statement.size <= max_digits
  claim result == every position, digit in statement { board.could_become(position, digit) }

  for position, digit in statement {
    if not board.could_become(position, digit) { return false }
  }

  true
}
