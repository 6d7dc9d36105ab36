// The SVG paths of wires and digits.
import ../game/vector { Vector, bounds }
import ../rules/digits { Bar }
import ../rules/grid { Pose }
import ../rules/wire { Wire }
import ./layout { half_bar }

// A line stops this far short of a joint, as a fraction of a bar, so that its neighbors don't touch
// it. Corners are rounded over the same length.
const inset = 0.18

const tick_reach = 6.0

// Separate bars, of a digit whose top left joint is at the origin.
pub fn bars_path(bars: [Bar], bar_length: F64) -> Text {
  reach = bar_length * (0.5 - inset)
  bars
    .map(bar => {
      (x, y) = (F64(bar.x) * bar_length / 2.0, F64(bar.y) * bar_length / 2.0)
      if bar.x == 1 { "M{x - reach} {y}H{x + reach}" } else { "M{x} {y - reach}V{y + reach}" }
    })
    .join("")
}

// The whole of a wire, links and all, with its center at the origin.
pub fn wire_path(wire: Wire) -> Text { line_through(centered_joints(wire)) }

// The parts of that which glow.
pub fn glow_path(wire: Wire) -> Text {
  joints = centered_joints(wire)
  var path = "", start = 0
  for index, stroke in wire.strokes {
    if stroke.is_link {
      path.add(line_through(joints[start..=index]))
      start = index + 1
    }
  }

  path + line_through(joints[start..])
}

// A tick across each joint where the glow runs straight on, so that its bars can be counted.
pub fn ticks_path(wire: Wire) -> Text {
  joints = centered_joints(wire)
  var path = ""
  for index in 1..wire.strokes.size {
    stroke = wire.strokes[index]
    if stroke != wire.strokes[index - 1] { continue }
    across = Vector { x: F64(stroke.heading.dy), y: F64(stroke.heading.dx) }.times(tick_reach)
    path.add("M{written(joints[index].minus(across))}L{written(joints[index].plus(across))}")
  }

  path
}

// Points along `wire_path`, once the wire is in this pose: the ends of each straight part, and the
// middle of each curve between them.
pub fn center_line(wire: Wire, pose: Pose) -> List<Vector> {
  joints = centered_joints(wire, pose: pose)
  var line = List<Vector>()
  for index in 1..joints.size {
    (from, to) = (joints[index - 1], joints[index])
    margin = to.minus(from).times(inset)
    if line.last() is some(last) {
      line.push(from.plus(last.minus(from).plus(margin).times(0.25)))
    }

    line.extend([from.plus(margin), to.minus(margin)])
  }

  line
}

fn centered_joints(wire: Wire, pose: Pose = Pose {}) -> List<Vector> {
  joints = wire.joints.map(joint => pose.apply(joint))
  center = bounds(joints).center
  joints.map(joint => Vector.of(joint).minus(center).times(half_bar))
}

fn line_through(joints: [Vector]) -> Text {
  var path = ""
  for index in 1..joints.size {
    (from, to) = (joints[index - 1], joints[index])
    margin = to.minus(from).times(inset)
    path.add(if index == 1 { "M" } else { "Q{written(from)} " })
    path.add("{written(from.plus(margin))}L{written(to.minus(margin))}")
  }

  path
}

fn written(point: Vector) -> Text { "{point.x.to_fixed(0)} {point.y.to_fixed(0)}" }
