// Makes puzzles, by cutting a true statement into wires.
import random { Rng }
import ./board { Board }
import ./digits { Digit, form }
import ./grid { Point, all_poses, bar_point, digit_pitch, is_gap }
import ./question { Question }
import ./solver
import ./statements { true_statements }
import ./wire { Heading, Stroke, Wire }

pub const max_pieces = 9
pub const max_answers = 6

const longest_wire = 5

// The same seed always gives the same puzzle.
pub fn make_puzzle(question: Question, seed: Int) -> Board {
  claim result.question == question and every spot in result.spots { spot is none }

  var rng = random.new(seed)

  // A statement with a zero in it is mostly a dull one, such as 5 + 0 = 5. Those are still
  // accepted.
  statements = true_statements(question)
  lively = statements.filter(digits => not digits.has(0))
  loop {
    digits = lively[rng.below(lively.size)]
    wires = cut_up(question, digits, edit rng) else continue
    board = Board(question, scrambled(wires, edit rng))
    answer_count = solver.solve(board, statements, limit: max_answers + 1).size
    if 1 <= answer_count <= max_answers { return board }
  }
}

// Returns none if the cuts left a dull set of wires.
fn cut_up(question: Question, digits: [Digit], edit rng: Rng) -> List<Wire>? {
  var uncut = Uncut(question, digits)
  var wires = List<Wire>()
  while not uncut.bars.is_empty() {
    wire = try Wire.bend(uncut.cut_wire(edit rng))
    if wire.bars.size < 2 { return none }
    wires.push(wire)
  }

  spanning_count = wires.count(wire => not wire.links.is_empty())
  is_good = digits.size < wires.size <= max_pieces and spanning_count >= digits.size / 2
  if is_good { wires } else { none }
}

// The lit bars that no wire has yet, and the gaps that no link has crossed.
type Uncut { bars: List<Point>, gaps: List<Point> }

fn Uncut.new(question: Question, digits: [Digit]) -> Uncut {
  var bars = List<Point>(), gaps = List<Point>()
  for position, digit in digits {
    bars.extend(form(digit).map(bar => bar_point(position, bar)))
    for y in [0, 2, 4] {
      gap = Point { x: position * digit_pitch + 3, y }

      // A link that ran through a sign would make both hard to read.
      is_behind_sign = y == 2 and question.has_sign_after(position)
      if is_gap(gap, question.digit_count()) and not is_behind_sign { gaps.push(gap) }
    }
  }

  Uncut { bars, gaps }
}

// Wanders along the uncut bars, from a loose end if there is one, so that few are left stranded.
fn Uncut.cut_wire(edit self, edit rng: Rng) -> List<Stroke> {
  var joints = @bars.flat_map(ends_of)
  rng.shuffle(edit joints)
  var joint = joints.min_by(it => @ways_along_bars(it).size) else panic("there's a bar left")
  var visited: List<Point> = [joint], strokes = List<Stroke>()
  length = rng.between(2, longest_wire)
  while strokes.count(stroke => not stroke.is_link) < length {
    ways = @ways_on(joint, strokes).filter(way => not visited.has(way.heading.cross_from(joint)))
    stroke = rng.choice(ways) else break
    middle = stroke.heading.step_from(joint)
    @bars.retain(bar => bar != middle)
    @gaps.retain(gap => gap != middle)
    joint = stroke.heading.cross_from(joint)
    visited.push(joint)
    strokes.push(stroke)
  }

  strokes
}

fn Uncut.ways_along_bars(self, joint: Point) -> List<Stroke> {
  Heading.all
    .filter(heading => @bars.has(heading.step_from(joint)))
    .map(heading => Stroke { heading })
}

// A wire has one link at most, with a bar on each side of it.
fn Uncut.ways_on(self, joint: Point, so_far: [Stroke]) -> List<Stroke> {
  var ways = @ways_along_bars(joint)
  if so_far.is_empty() or so_far.any(stroke => stroke.is_link) { return ways }
  for heading in [Heading.left, :right] {
    leads_on = not @ways_along_bars(heading.cross_from(joint)).is_empty()
    if @gaps.has(heading.step_from(joint)) and leads_on {
      ways.push(Stroke { heading, is_link: true })
    }
  }

  ways
}

fn ends_of(bar: Point) -> List<Point> {
  headings = if bar.x % 2 == 1 { [Heading.left, :right] } else { [Heading.up, :down] }
  headings.map(heading => heading.step_from(bar))
}

// Turns, flips and shuffles the wires, so that the tray gives nothing away.
fn scrambled(wires: [Wire], edit rng: Rng) -> List<Wire> {
  var mixed = List<Wire>()
  for wire in wires {
    pose = all_poses[rng.below(all_poses.size)]
    strokes = wire.strokes.map(stroke => Stroke { ..stroke, heading: stroke.heading.posed(pose) })
    mixed.push(Wire.bend(strokes) else panic("a pose doesn't fold a wire"))
  }

  rng.shuffle(edit mixed)
  mixed
}
