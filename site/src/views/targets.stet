// What a tap is on. That goes by where it fell, since a browser may hand a finger's press to any
// piece that's near. Points are in the units of the stage's viewBox.
import ../game/game { Game }
import ../game/vector { Vector }
import ../rules/grid { Position }
import ./layout { Layout, bar_length, loose_tilt, ring_radius }
import ./outlines { center_line }

// How far from a wire's center line a tap is still on it. The middle of a digit or of an empty bar
// is half a bar from the nearest, and has to be left for the pad and for placing a piece.
const tap_reach = 0.3 * bar_length

// `sent_to` is the piece that the browser handed the press to.
pub data Tap { point: Vector, sent_to: Int?, is_by_mouse: Bool }

// The one piece that a tap or a right-click acts on, if there is one.
pub fn tapped_piece(game: Game, layout: Layout, tap: Tap, is_pad_open: Bool) -> Int? {
  near = pieces_near(game, layout, tap.point)

  // A screen reader presses a piece as a mouse would, but in the middle of its box, off its wire.
  if tap.is_by_mouse and tap.sent_to is some(piece) and not near.has(piece) { return piece }

  // The pad hides the tray.
  near.first_where(piece => not is_pad_open or game.board.spots[piece] is not none)
}

// The pieces that are within a tap's reach of this point, nearest first.
fn pieces_near(game: Game, layout: Layout, point: Vector) -> List<Int> {
  var near = List<(Int, F64)>()

  // Two links can share a gap, and then the later piece is on top.
  for piece in reverse 0..game.board.wires.size {
    line = center_line(game.board.wires[piece], game.pose(piece))
    distance = match game.whereabouts(piece) {
      :in_tray => if layout.cell(piece).has(point) { 0.0 } else { continue }
      :placed(place) | :dragged(place) => point.minus(layout.to_stage(place)).distance_from(line)
      :loose(place) => {
        offset = point.minus(layout.to_stage(place))
        if offset.length() <= ring_radius { return [piece] }
        offset.rotated(-loose_tilt).distance_from(line)
      }
    }

    if distance <= tap_reach { near.push((piece, distance.round())) }
  }

  near.sorted_by(it => it.1).map(it => it.0)
}

// The position that a tap here chooses for the pad, if it's on no piece.
pub fn position_at(game: Game, layout: Layout, point: Vector) -> Position? {
  for position in 0..game.board.question.digit_count() {
    if layout.chooser(position).has(point) { return position }
  }

  none
}
