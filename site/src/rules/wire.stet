// The shape of a piece: one unbranched wire, bent at right angles.
import ./grid { Point, Pose }

pub table Heading | letter: u8 | dx: Int | dy: Int {
  up              | 'U'        | 0       | -1
  right           | 'R'        | 1       | 0
  down            | 'D'        | 0       | 1
  left            | 'L'        | -1      | 0
}

// One bar's length of wire. A link doesn't glow, and carries the wire from one digit to the next.
pub data Stroke { heading: Heading, is_link: Bool = false }

// The wire starts at the origin. `bars` and `links` have the middles of its strokes.
pub type Wire {
  pub readonly strokes: List<Stroke>,
  pub readonly joints: List<Point>,
  pub readonly bars: List<Point>,
  pub readonly links: List<Point>,
}
  claim every later in 0..@bars.size {
    every earlier in 0..later { @bars[earlier] != @bars[later] }
  }
  claim not @bars.is_empty()
  // So placing a wire can't overflow.
  claim every point in @bars + @links { is_within(point, 2 * @strokes.size) }
  claim are_joined(@strokes, @joints)
  // Each stroke is a bar or a link, and the wire has no others.
  claim @bars == middles(@strokes, @joints, is_link: false)
  claim @links == middles(@strokes, @joints, is_link: true)

spec fn is_within(point: Point, reach: Int) -> Bool {
  -reach <= point.x <= reach and -reach <= point.y <= reach
}

// Whether the joints begin at the origin, and each stroke leads a whole bar from one to the next.
spec fn are_joined(strokes: [Stroke], joints: [Point]) -> Bool {
  joints.size == strokes.size + 1
    and joints[0] == Point { x: 0, y: 0 }
    and every index, stroke in strokes {
      joints[index + 1].x == joints[index].x + 2 * stroke.heading.dx
        and joints[index + 1].y == joints[index].y + 2 * stroke.heading.dy
    }
}

// The points midway along the strokes of one kind.
spec fn middles(strokes: [Stroke], joints: [Point], is_link: Bool) -> [Point] {
  require joints.size == strokes.size + 1
  claim if strokes.is_empty() { result.is_empty() }
  claim if strokes.first()?.is_link == is_link {
    result.first()
      == Point { x: (joints[0].x + joints[1].x) / 2, y: (joints[0].y + joints[1].y) / 2 }
  }

  last = strokes.last() else return []
  (from, to) = (joints[strokes.size - 1], joints[strokes.size])
  earlier = middles(strokes[..strokes.size - 1], joints[..strokes.size], is_link)
  if last.is_link != is_link { return earlier }
  earlier + [Point { x: (from.x + to.x) / 2, y: (from.y + to.y) / 2 }]
}

// Returns none if the wire would run back over one of its own bars, or would have none.
pub fn Wire.bend(strokes: [Stroke]) -> Wire? {
  claim if result is some(wire) { wire.strokes == strokes }

  var end = Point { x: 0, y: 0 }
  var joints: List<Point> = [end], bars = List<Point>(), links = List<Point>()
  for done, stroke in strokes {
    invariant are_joined(strokes[..done], joints) and end == joints[done]

    middle = stroke.heading.step_from(end)
    end = stroke.heading.cross_from(end)
    joints.push(end)
    if bars.has(middle) { return none }
    if stroke.is_link { links.push(middle) } else { bars.push(middle) }
  }

  if bars.is_empty() { return none }
  Wire { strokes, joints, bars, links }
}

// Reads a wire such as "DRrU", in which each letter is a heading, and a small one is a link.
pub fn Wire.parse(letters: Str) -> Wire? {
  var strokes = List<Stroke>()
  for letter in letters.bytes {
    is_link = letter is 'a'..='z'
    capital = if is_link { letter - 32 } else { letter }
    heading = try Heading.all.first_where(it => it.letter == capital)
    strokes.push(Stroke { heading, is_link })
  }

  Wire.bend(strokes)
}

// The point that's half a bar away.
pub fn Heading.step_from(self, point: Point) -> Point {
  Point { x: point.x + @dx, y: point.y + @dy }
}

// The joint that's a whole bar away.
pub fn Heading.cross_from(self, joint: Point) -> Point { @step_from(@step_from(joint)) }

// The way that this heads once its wire is in the pose.
pub fn Heading.posed(self, pose: Pose) -> Heading {
  claim Point { x: result.dx, y: result.dy } == pose.apply(Point { x: @dx, y: @dy })

  step = pose.apply(Point { x: @dx, y: @dy })
  Heading.all.first_where(it => it.dx == step.x and it.dy == step.y)
    else panic("a pose keeps to the grid")
}
