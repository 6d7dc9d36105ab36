// The display and its pieces. Every rule of the game is kept here.
import ./digits { Bar, Digit, all_digits, is_in_form }
import ./grid { Point, Position, Spot, bar_point, is_bar, is_gap }
import ./question { Question, reads_true }
import ./wire { Wire }

// `spots` says where each wire lies, and has none for one that's off the display.
pub type Board {
  pub readonly question: Question,
  pub readonly wires: List<Wire>,
  pub readonly spots: List<Spot?>,
}
  claim @spots.size == @wires.size
  // A placed piece lies wholly on the display.
  claim every piece in 0..@wires.size {
    if @spots[piece] is some(spot) { lines_up(@question, @wires[piece], spot) }
  }
  // No two pieces cover the same bar.
  claim every one in 0..@wires.size {
    every other in 0..@wires.size {
      one == other or are_apart(@wires[one], @spots[one], @wires[other], @spots[other])
    }
  }

// Whether each of the wire's bars is on a bar of the display, and each link is across a gap.
pub fn lines_up(question: Question, wire: Wire, spot: Spot) -> Bool {
  spec digit_count = question.digit_count()
  claim never panics

  // The board's claims are in terms of this function, so they'd share a slip in it.
  claim result
    == ((every bar in wire.bars { is_bar(spot.apply(bar), digit_count) })
      and every link in wire.links { is_gap(spot.apply(link), digit_count) })

  wire.bars.all(bar => is_bar(spot.apply(bar), question.digit_count()))
    and wire.links.all(link => is_gap(spot.apply(link), question.digit_count()))
}

pub spec fn are_apart(wire: Wire, spot: Spot?, other_wire: Wire, other_spot: Spot?) -> Bool {
  here = spot else return true
  there = other_spot else return true
  every bar in wire.bars {
    every other_bar in other_wire.bars { here.apply(bar) != there.apply(other_bar) }
  }
}

// Nor does a piece cover a bar twice by itself.
pub proof fn pieces_never_fold(wire: Wire, spot: Spot, earlier: Size, later: Size) {
  require earlier < later < wire.bars.size
  claim spot.apply(wire.bars[earlier]) != spot.apply(wire.bars[later])
}

pub spec fn Board.is_same_puzzle(self, other: Board) -> Bool {
  @question == other.question and @wires == other.wires
}

// Whether the two boards differ in nothing but where that piece is.
pub spec fn Board.differs_only_in(self, other: Board, moved: Int?) -> Bool {
  @is_same_puzzle(other)
    and every piece in 0..@wires.size { moved == piece or @spots[piece] == other.spots[piece] }
}

// Whether this is that board, with perhaps some more pieces placed.
pub spec fn Board.builds_on(self, start: Board) -> Bool {
  @is_same_puzzle(start) and every piece in 0..@wires.size {
    start.spots[piece] is none or @spots[piece] == start.spots[piece]
  }
}

pub fn Board.new(question: Question, take wires: List<Wire>) -> Board {
  claim result.question == question and result.wires == wires
  claim result.spots.all(spot => spot is none)

  spots = List<Spot?>.filled(wires.size, none)
  Board { question, wires, spots }
}

fn Board.covers(self, piece: Int, point: Point) -> Bool {
  spot = @spots[piece] else return false
  @wires[piece].bars.any(bar => spot.apply(bar) == point)
}

// Whether the piece could lie there. It's never in its own way.
pub spec fn Board.has_room(self, piece: Int, spot: Spot) -> Bool {
  require 0 <= piece < @wires.size

  lines_up(@question, @wires[piece], spot) and every other in 0..@wires.size {
    other == piece or are_apart(@wires[piece], spot, @wires[other], @spots[other])
  }
}

pub fn Board.fits(self, piece: Int, spot: Spot) -> Bool {
  require 0 <= piece < @wires.size
  claim never panics
  claim result == @has_room(piece, spot)

  if not lines_up(@question, @wires[piece], spot) { return false }
  for other in 0..@wires.size {
    if other == piece { continue }
    if @wires[piece].bars.any(bar => @covers(other, spot.apply(bar))) { return false }
  }

  true
}

// A piece fits where it is on any board that builds on this one.
pub proof fn fits_on_the_way(now: Board, later: Board, piece: Size, spot: Spot) {
  require later.builds_on(now), piece < now.wires.size, later.spots[piece] == spot
  claim now.has_room(piece, spot)
}

// Puts a piece on the display, or moves it there. Returns false if it doesn't fit.
pub fn Board.place(edit self, piece: Int, spot: Spot) -> Bool {
  claim result == old @fits(piece, spot)
  claim identical(self, Board { ..old self, spots: @spots })
  claim every other in 0..@spots.size {
    @spots[other] == if result and other == piece { some(spot) } else { old @spots[other] }
  }

  if not @fits(piece, spot) { return false }

  // Being apart goes both ways, so the other pieces are clear of this one too.
  prove every other in 0..@wires.size {
    other == piece or are_apart(@wires[other], @spots[other], @wires[piece], spot)
  }

  @spots[piece] = spot
  true
}

pub fn Board.lift(edit self, piece: Int) {
  claim identical(self, Board { ..old self, spots: @spots })
  claim every other in 0..@spots.size {
    @spots[other] == if other == piece { none } else { old @spots[other] }
  }

  @spots[piece] = none
}

pub fn Board.placed_count(self) -> Int { @spots.count(spot => spot is not none) }

// The bars in all of the pieces, placed or not.
pub fn Board.bar_count(self) -> Int { @wires.sum(wire => wire.bars.size) }

pub fn Board.is_lit(self, position: Position, bar: Bar) -> Bool {
  claim result == any piece in 0..@wires.size {
    @spots[piece] is some(spot)
      and any own in @wires[piece].bars { spot.apply(own) == bar_point(position, bar) }
  }

  for piece in 0..@wires.size {
    if @covers(piece, bar_point(position, bar)) { return true }
  }

  false
}

pub fn Board.lit_bars(self, position: Position) -> List<Bar> {
  claim every bar: Bar { result.has(bar) == @is_lit(position, bar) }

  Bar.all.filter(bar => @is_lit(position, bar))
}

// Whether the position's bars are exactly those of the digit's form.
pub spec fn Board.shows(self, position: Position, digit: Digit) -> Bool {
  every bar: Bar { @is_lit(position, bar) == is_in_form(bar, digit) }
}

pub fn Board.digit_at(self, position: Position) -> Digit? {
  claim every digit: Digit { (result == digit) == @shows(position, digit) }

  digits.read(@lit_bars(position))
}

// A digit is ruled out just when some lit bar isn't in its form.
pub fn Board.could_become(self, position: Position, digit: Digit) -> Bool {
  claim result == every bar: Bar { not @is_lit(position, bar) or is_in_form(bar, digit) }

  digits.could_become(@lit_bars(position), digit)
}

pub fn Board.candidates(self, position: Position) -> List<Digit> {
  claim every digit: Digit { result.has(digit) == @could_become(position, digit) }

  all_digits.filter(digit => @could_become(position, digit))
}

// The player is never talked out of a digit that they could reach by adding more pieces.
pub proof fn reachable_digits_stay(now: Board, later: Board, position: Position, digit: Digit) {
  require later.wires == now.wires
  require every piece in 0..now.spots.size {
    now.spots[piece] is none or later.spots[piece] == now.spots[piece]
  }

  require later.digit_at(position) == digit
  claim now.could_become(position, digit)
}

pub type Verdict = unfinished | broken_digit | untrue(List<Digit>) | correct(List<Digit>)

pub spec fn Board.spells(self, reading: [Digit]) -> Bool {
  reading.size == @question.widths.sum()
    and every position in 0..reading.size { @shows(position, reading[position]) }
}

// Whether every piece is placed, and they spell these digits.
pub spec fn Board.makes(self, reading: [Digit]) -> Bool {
  (every spot in @spots { spot is not none }) and @spells(reading)
}

pub spec fn Board.wins_with(self, reading: [Digit]) -> Bool {
  @makes(reading) and reads_true(@question, reading)
}

pub fn Board.verdict(self) -> Verdict {
  spec uses_every_piece = every spot in @spots { spot is not none }
  claim (result is :unfinished) == not uses_every_piece
  claim if result is :correct(reading) { @spells(reading) and reads_true(@question, reading) }
  claim if result is :untrue(reading) { @spells(reading) and not reads_true(@question, reading) }

  // Any true statement wins, whichever one the pieces were cut from.
  claim every reading: List<Digit> {
    if uses_every_piece and @spells(reading) and reads_true(@question, reading) {
      result == :correct(reading)
    }
  }

  if @spots.any(spot => spot is none) { return :unfinished }
  var reading = List<Digit>()
  for position in 0..@question.digit_count() {
    reading.push(@digit_at(position) else return :broken_digit)
  }

  if @question.is_true(reading) { :correct(reading) } else { :untrue(reading) }
}
