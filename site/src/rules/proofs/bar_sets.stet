// Lemmas that tie sets of bits to boards.
part of bar_sets

spec fn count_below(bars: Bars, end: Int) -> Int {
  require 0 <= end <= max_bars

  if end == 0 {
    0
  } else {
    count_below(bars, end - 1) + if has(bars, end - 1) { 1 } else { 0 }
  }
}

spec fn placed_sizes(board: Board, end: Int) -> Int {
  require 0 <= end <= board.wires.size

  if end == 0 { return 0 }
  placed_sizes(board, end - 1)
    + if board.spots[end - 1] is none { 0 } else { board.wires[end - 1].bars.size }
}

spec fn is_on_bars(wire: Wire, spot: Spot) -> Bool {
  every own in wire.bars { is_bar(spot.apply(own), max_digits) }
}

proof fn sets_are_equal(a: Bars, b: Bars) {
  require every bit: Bit { has(a, bit) == has(b, bit) }
  claim a == b
}

proof fn counts_add(a: Bars, b: Bars, end: Int) {
  require are_disjoint(a, b), 0 <= end <= max_bars
  claim count_below(union(a, b), end) == count_below(a, end) + count_below(b, end)
}

proof fn single_counts_one(bit: Bit, end: Int) {
  require 0 <= end <= max_bars
  claim count_below(single(bit), end) == if bit < end { 1 } else { 0 }
}

// A board spells a statement just when it lights the same bars.
pub proof fn spells_by_bits(board: Board, statement: List<Digit>) {
  require statement.size == board.question.widths.sum()
  claim board.spells(statement) == (lit(board) == spelling(statement))

  prove every position: Position {
    every bar: Bar {
      board.is_lit(position, bar) == has(lit(board), bit_of(position, bar))
    }
  }

  if board.spells(statement) {
    prove every bit: Bit { has(lit(board), bit) == has(spelling(statement), bit) } by {
      prove bit == bit_of(bit / bars_per_digit, Bar.all[bit % bars_per_digit])
      if bit / bars_per_digit < statement.size {
        prove board.shows(bit / bars_per_digit, statement[bit / bars_per_digit])
      } else {
        prove not is_bar(point_of(bit), board.question.digit_count())
        prove not has(lit(board), bit)
      }
    }

    // Sets that have the same bits are the same number.
    sets_are_equal(lit(board), spelling(statement))
  }
}

// Each piece has a bar, so none is left over just when as many bars are lit as the pieces have.
pub proof fn all_placed_by_count(board: Board) {
  claim (count(lit(board)) == board.wires.sum(wire => wire.bars.size))
    == every spot in board.spots { spot is not none }
}

pub proof fn makes_by_bits(board: Board, statement: List<Digit>) {
  require statement.size == board.question.widths.sum()
  require spelling_size(statement) == board.wires.sum(wire => wire.bars.size)
  require every bit: Bit { has(lit(board), bit) == has(spelling(statement), bit) }
  claim board.makes(statement)

  sets_are_equal(lit(board), spelling(statement))
  spells_by_bits(board, statement)
  all_placed_by_count(board)
}

pub proof fn fits_by_bits(board: Board, piece: Size, spot: Spot) {
  require piece < board.wires.size, board.spots[piece] is none
  require lines_up(board.question, board.wires[piece], spot)
  require are_disjoint(covered(board.wires[piece], spot), lit(board))
  claim board.has_room(piece, spot)

  prove every own in board.wires[piece].bars {
    any bit: Bit { point_of(bit) == spot.apply(own) }
  } by {
    (position, bar) = bar_at(spot.apply(own))
    prove point_of(bit_of(position, bar)) == spot.apply(own)
  }
}

pub proof fn placing_lights(before: Board, after: Board, piece: Size, spot: Spot) {
  require piece < before.wires.size, after.differs_only_in(before, piece)
  require before.spots[piece] is none, after.spots[piece] == spot
  claim every bit: Bit {
    has(lit(after), bit) == (has(lit(before), bit) or has(covered(before.wires[piece], spot), bit))
  }
}

// The pieces share out the lit bars between them.
pub proof fn lit_by_pieces(board: Board) {
  claim every bit: Bit {
    has(lit(board), bit) == any piece in 0..board.wires.size { has(bars_of(board, piece), bit) }
  }

  claim every one in 0..board.wires.size {
    every other in 0..board.wires.size {
      one == other or are_disjoint(bars_of(board, one), bars_of(board, other))
    }
  }

  prove is_empty(0)
}
