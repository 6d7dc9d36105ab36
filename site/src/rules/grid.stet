// The square grid that the display and the wires share.
//
// Lengths are in half bars, so that a joint has even coordinates and a bar is known by the point
// at its middle. A digit is one bar wide and two high, and so is the gap after it.
import json { Json }
import ./digits { Bar }

pub const max_digits = 6
pub const digit_pitch = 4

// A digit's place in the display, counted from the left.
pub type Position = Int where 0 <= it < max_digits
pub type DigitCount = Int where 1 <= it <= max_digits

pub data Point { x: Int, y: Int }

pub fn bar_point(position: Position, bar: Bar) -> Point {
  Point { x: position * digit_pitch + bar.x, y: bar.y }
}

// Lighting one bar never lights another, in its own digit or any other.
pub proof fn bars_are_apart(position: Position, bar: Bar, other_position: Position, other: Bar) {
  require bar_point(position, bar) == bar_point(other_position, other)
  claim position == other_position and bar == other
}

// The reverse of `bar_point`, for a point that's known to be on a bar.
pub fn bar_at(point: Point) -> (Position, Bar) {
  claim bar_point(result.0, result.1) == point

  position = Position(point.x / digit_pitch)
  (position, Bar.all.first_where(bar => bar_point(position, bar) == point) else panic("not a bar"))
}

// Whether this is the middle of one of the display's bars.
pub fn is_bar(point: Point, digit_count: DigitCount) -> Bool {
  claim result
    == any position in 0..digit_count { Bar.all.any(bar => point == bar_point(position, bar)) }

  position = Position.of(point.x / digit_pitch) else return false
  position < digit_count and Bar.all.any(bar => point == bar_point(position, bar))
}

// Whether this is midway between two joints of neighboring digits.
pub fn is_gap(point: Point, digit_count: DigitCount) -> Bool {
  // A gap is level with a digit's top, middle or bottom bar, and midway from it to the next
  // digit's.
  claim result == any position in 1..digit_count {
    any bar in [Bar.top, :middle, :bottom] {
      point.y == bar.y
        and 2 * point.x == bar_point(position - 1, bar).x + bar_point(position, bar).x
    }
  }

  0 <= point.x < (digit_count - 1) * digit_pitch
    and point.x % digit_pitch == 3
    and point.y is 0 | 2 | 4
}

pub type Turns = Int where 0 <= it <= 3

// One of the eight ways round that a piece can be: some quarter turns clockwise, and then perhaps a
// flip from left to right.
pub data Pose is Json { turns: Turns = 0, is_flipped: Bool = false }

pub const all_poses: List<Pose> = List.filled_by(8, i => Pose { turns: i % 4, is_flipped: i >= 4 })

pub proof fn no_pose_is_left_out(pose: Pose) { claim all_poses.has(pose) }

pub fn Pose.apply(self, point: Point) -> Point {
  turned = match @turns {
    0 => point
    1 => Point { x: -point.y, y: point.x }
    2 => Point { x: -point.x, y: -point.y }
    else => Point { x: point.y, y: -point.x }
  }

  if @is_flipped { Point { x: -turned.x, y: turned.y } } else { turned }
}

// A quarter turn clockwise as the player sees it, which is the other way behind a flip.
pub fn Pose.turned(self) -> Pose {
  Pose { ..self, turns: (@turns + if @is_flipped { 3 } else { 1 }) % 4 }
}

pub fn Pose.flipped(self) -> Pose { Pose { ..self, is_flipped: not @is_flipped } }

pub type Column = Int where 0 <= it < 2 * max_digits
pub type Row = Int where 0 <= it <= 2

// Where a piece lies: its pose, and the joint of the display at which its wire starts.
pub data Spot is Json { pose: Pose = Pose {}, column: Column, row: Row }

pub fn Spot.apply(self, point: Point) -> Point {
  posed = @pose.apply(point)
  Point { x: posed.x + 2 * @column, y: posed.y + 2 * @row }
}

// A link can't lie on a bar, so it never covers or lights one.
pub proof fn gaps_are_not_bars(point: Point, digit_count: DigitCount) {
  claim not (is_gap(point, digit_count) and is_bar(point, digit_count))
}

spec fn squared_distance(a: Point, b: Point) -> Int {
  (a.x - b.x) * (a.x - b.x) + (a.y - b.y) * (a.y - b.y)
}

// However a piece is turned, flipped and moved, no two of its points get nearer or farther apart.
pub proof fn pieces_are_rigid(spot: Spot, a: Point, b: Point) {
  claim squared_distance(spot.apply(a), spot.apply(b)) == squared_distance(a, b)
}

// On the screen, a turn is always a quarter turn clockwise, and a flip is from left to right.
pub proof fn moves_are_as_seen(pose: Pose, point: Point) {
  spec before = pose.apply(point)
  claim pose.turned().apply(point).x == -before.y and pose.turned().apply(point).y == before.x
  claim pose.flipped().apply(point).x == -before.x and pose.flipped().apply(point).y == before.y
}
