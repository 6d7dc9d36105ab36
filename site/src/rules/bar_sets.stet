// Sets of the display's bars, each in one number, so that the search can compare them quickly.
import ./board { Board, lines_up }
import ./digits { Bar, Digit, all_digits, form, is_in_form }
import ./grid { Point, Position, Spot, bar_at, bar_point, digit_pitch, is_bar, max_digits }
import ./wire { Wire }

part proofs/bar_sets

const bars_per_digit = 7
pub const max_bars = max_digits * bars_per_digit

// A bar's number, which is its bit in a set.
pub type Bit = Int where 0 <= it < max_bars
pub type Bars = Int where 0 <= it < 1 << max_bars

pub spec fn has(bars: Bars, bit: Bit) -> Bool {
  opaque

  (bars >> bit) & 1 == 1
}

pub spec fn count(bars: Bars) -> Int { count_below(bars, max_bars) }

pub spec fn are_disjoint(a: Bars, b: Bars) -> Bool {
  every bit: Bit { not (has(a, bit) and has(b, bit)) }
}

fn single(bit: Bit) -> Bars {
  claim never panics
  claim every other: Bit { has(result, other) == (other == bit) }

  1 << bit
}

fn union(a: Bars, b: Bars) -> Bars {
  claim never panics
  claim every bit: Bit { has(result, bit) == (has(a, bit) or has(b, bit)) }

  a | b
}

pub fn without(a: Bars, b: Bars) -> Bars {
  claim never panics
  claim every bit: Bit { has(result, bit) == (has(a, bit) and not has(b, bit)) }

  a & ~b
}

pub fn is_empty(bars: Bars) -> Bool {
  claim never panics
  claim result == every bit: Bit { not has(bars, bit) }

  bars == 0
}

pub fn is_within(inner: Bars, outer: Bars) -> Bool {
  claim never panics
  claim result == every bit: Bit { not has(inner, bit) or has(outer, bit) }

  is_empty(without(inner, outer))
}

pub fn first(bars: Bars) -> Bit {
  require bars != 0
  claim never panics
  claim has(bars, result) and every bit: Bit {
    if has(bars, bit) { result <= bit }
  }

  bars.trailing_zeros()
}

// The middle of the bar that has this bit.
spec fn point_of(bit: Bit) -> Point {
  bar = Bar.all[bit % bars_per_digit]
  Point { x: bit / bars_per_digit * digit_pitch + bar.x, y: bar.y }
}

fn bit_of(position: Position, bar: Bar) -> Bit {
  claim never panics
  claim result == position * bars_per_digit + Int(bar)
  claim every bit: Bit {
    (point_of(bit) == bar_point(position, bar)) == (bit == result)
  }

  position * bars_per_digit + Int(bar)
}

pub spec fn lies_on(wire: Wire, spot: Spot, bit: Bit) -> Bool {
  any own in wire.bars { spot.apply(own) == point_of(bit) }
}

// The bars that a wire covers at a spot where it lines up.
pub fn covered(wire: Wire, spot: Spot) -> Bars {
  proved require is_on_bars(wire, spot)
  claim never panics
  claim every bit: Bit { has(result, bit) == lies_on(wire, spot, bit) }
  claim count(result) == wire.bars.size and result != 0

  var bars: Bars = 0
  for done, own in wire.bars {
    invariant every bit: Bit {
      has(bars, bit) == any earlier in 0..done { spot.apply(wire.bars[earlier]) == point_of(bit) }
    }

    (position, bar) = bar_at(spot.apply(own))
    bit = bit_of(position, bar)

    // A wire never runs back over itself, so each of its bars adds one to the count.
    prove not has(bars, bit)
    proof counts_add(bars, single(bit), max_bars)
    proof single_counts_one(bit, max_bars)
    bars = union(bars, single(bit))
  }

  bars
}

// The bars that the placed pieces cover.
pub fn lit(board: Board) -> Bars {
  claim never panics
  claim every bit: Bit {
    has(result, bit) == any piece in 0..board.wires.size {
      board.spots[piece] is some(spot) and lies_on(board.wires[piece], spot, bit)
    }
  }

  claim count(result) == placed_sizes(board, board.wires.size)

  var bars: Bars = 0
  for done, wire in board.wires {
    invariant every bit: Bit {
      has(bars, bit) == any piece in 0..done {
        board.spots[piece] is some(spot) and lies_on(board.wires[piece], spot, bit)
      }
    }

    spot = board.spots[done] else continue
    proof counts_add(bars, covered(wire, spot), max_bars)
    bars = union(bars, covered(wire, spot))
  }

  bars
}

const form_bars: List<Bars> = all_digits.map(digit => form(digit).sum(bar => 1 << Int(bar)))
const form_sizes: List<Int> = all_digits.map(digit => form(digit).size)

fn form_at(position: Position, digit: Digit) -> Bars {
  claim never panics
  claim every bit: Bit {
    has(result, bit)
      == (bit / bars_per_digit == position and is_in_form(Bar.all[bit % bars_per_digit], digit))
  }

  claim count(result) == form_sizes[digit]

  form_bars[digit] << (position * bars_per_digit)
}

// How many bars it takes to spell these digits.
pub fn spelling_size(statement: [Digit]) -> Int { statement.sum(digit => form_sizes[digit]) }

// The bars that spell these digits.
pub fn spelling(statement: [Digit]) -> Bars {
  proved require statement.size <= max_digits
  claim never panics
  claim every bit: Bit {
    has(result, bit)
      == (bit / bars_per_digit < statement.size
        and is_in_form(Bar.all[bit % bars_per_digit], statement[bit / bars_per_digit]))
  }

  claim count(result) == spelling_size(statement)

  var bars: Bars = 0
  for position, digit in statement {
    invariant every bit: Bit {
      has(bars, bit)
        == (bit / bars_per_digit < position
          and is_in_form(Bar.all[bit % bars_per_digit], statement[bit / bars_per_digit]))
    }

    invariant count(bars) == statement[..position].sum(it => form_sizes[it])

    proof counts_add(bars, form_at(position, digit), max_bars)
    bars = union(bars, form_at(position, digit))
  }

  bars
}

// The bars that a piece covers, which are none while it's off the display.
pub spec fn bars_of(board: Board, piece: Int) -> Bars {
  require 0 <= piece < board.wires.size

  spot = board.spots[piece] else return 0
  covered(board.wires[piece], spot)
}
