// The shape of a piece: one unbranched wire, bent at right angles.
import ./grid { Point, Pose }

pub table Heading | letter: u8 | dx: Int | dy: Int {
  up              | 'U'        | 0       | -1
  right           | 'R'        | 1       | 0
  down            | 'D'        | 0       | 1
  left            | 'L'        | -1      | 0
}

// One bar's length of wire. A link doesn't glow, and carries the wire from one digit to the next.
pub data Stroke { heading: Heading, is_link: Bool = false }

// The wire starts at the origin. `bars` and `links` have the middles of its strokes.
pub type Wire {
  pub readonly strokes: List<Stroke>,
  pub readonly joints: List<Point>,
  pub readonly bars: List<Point>,
  pub readonly links: List<Point>,
}
  claim every later in 0..@bars.size {
    every earlier in 0..later { @bars[earlier] != @bars[later] }
  }

// Returns none if the wire would run back over one of its own bars.
pub fn Wire.bend(strokes: [Stroke]) -> Wire? {
  var end = Point { x: 0, y: 0 }
  var joints: List<Point> = [end], bars = List<Point>(), links = List<Point>()
  for stroke in strokes {
    middle = stroke.heading.step_from(end)
    end = stroke.heading.cross_from(end)
    joints.push(end)
    if bars.has(middle) { return none }
    if stroke.is_link { links.push(middle) } else { bars.push(middle) }
  }

  Wire { strokes, joints, bars, links }
}

// Reads a wire such as "DRrU", in which each letter is a heading, and a small one is a link.
pub fn Wire.parse(letters: Str) -> Wire? {
  var strokes = List<Stroke>()
  for letter in letters.bytes {
    is_link = letter is 'a'..='z'
    capital = if is_link { letter - 32 } else { letter }
    heading = try Heading.all.first_where(it => it.letter == capital)
    strokes.push(Stroke { heading, is_link })
  }

  Wire.bend(strokes)
}

// The point that's half a bar away.
pub fn Heading.step_from(self, point: Point) -> Point {
  Point { x: point.x + @dx, y: point.y + @dy }
}

// The joint that's a whole bar away.
pub fn Heading.cross_from(self, joint: Point) -> Point { @step_from(@step_from(joint)) }

// The way that this heads once its wire is in the pose.
pub fn Heading.posed(self, pose: Pose) -> Heading {
  step = pose.apply(Point { x: @dx, y: @dy })
  Heading.all.first_where(it => it.dx == step.x and it.dy == step.y)
    else panic("a pose keeps to the grid")
}
