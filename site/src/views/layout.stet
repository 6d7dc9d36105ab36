// Where things go on the stage, in the units of its viewBox.
import ../game/vector { Vector, bounds }
import ../rules/board { Board }
import ../rules/grid { digit_pitch }

pub const bar_length = 100.0
pub const half_bar = bar_length / 2.0

// A loose piece has a ring, and lies this many degrees askew so that it can't be taken for a placed
// one.
pub const ring_radius = 0.9 * bar_length
pub const loose_tilt = -9.0

const digits_top = 92.0
const tray_gap = 26.0

// How far the box that chooses a position for the pad reaches past its bars.
const chooser_margin = 44.0

pub data Rectangle { x: F64, y: F64, width: F64, height: F64 }

pub fn Rectangle.has(self, point: Vector) -> Bool {
  @x <= point.x <= @x + @width and @y <= point.y <= @y + @height
}

pub data Layout {
  width: F64,
  cabinet_width: F64,
  cabinet_height: F64,
  // The top left joint of the first digit.
  origin: Vector,
  // How many of the small digits under a position go in a row.
  candidate_columns: Int,
  piece_count: Int,
  tray_columns: Int,
  tray_cell: F64,
  // How large a piece is in the tray, compared with its size on the display.
  tray_scale: F64,
}

// An upright window gets a stage that's no wider than the display, with a tray of several rows.
pub fn Layout.new(board: Board, is_upright: Bool) -> Layout {
  digit_count = board.question.digit_count()
  digits_width = F64(2 * digit_count - 1) * bar_length
  cabinet_width = max(digits_width + 2.0 * (if is_upright { 90.0 } else { 130.0 }), 640.0)
  width = if is_upright { cabinet_width } else { max(cabinet_width, 1200.0) }
  is_crowded = is_upright and digit_count > 4

  piece_count = board.wires.size
  tray_rows = if not is_upright { 1 } else if piece_count <= 8 { 2 } else { 3 }
  tray_columns = piece_count.ceil_div(tray_rows)
  largest_cell = if is_upright { width / F64(tray_rows + 1) } else { 220.0 }
  tray_cell = min(width / F64(tray_columns), largest_cell)
  longest = (board.wires.map(wire => bounds(wire.joints).longest_side).max() else 1.0) * half_bar

  Layout {
    width,
    cabinet_width,
    cabinet_height: if is_crowded { 600.0 } else { 490.0 },
    origin: Vector { x: (width - digits_width) / 2.0, y: digits_top },
    candidate_columns: if is_crowded { 4 } else { 5 },
    piece_count,
    tray_columns,
    tray_cell,
    tray_scale: min(0.74 * tray_cell / longest, 0.76),
  }
}

pub fn Layout.tray_top(self) -> F64 { @cabinet_height + tray_gap }

pub fn Layout.height(self) -> F64 {
  @tray_top() + F64(@piece_count.ceil_div(@tray_columns)) * @tray_cell
}

// The middle of a piece's cell in the tray. Each row is centered, even a short last one.
pub fn Layout.home(self, piece: Int) -> Vector {
  (row, column) = (piece / @tray_columns, piece % @tray_columns)
  in_row = min(@tray_columns, @piece_count - row * @tray_columns)
  Vector {
    x: @width / 2.0 + (F64(column) - F64(in_row - 1) / 2.0) * @tray_cell,
    y: @tray_top() + (F64(row) + 0.5) * @tray_cell,
  }
}

pub fn Layout.cell(self, piece: Int) -> Rectangle {
  (home, side) = (@home(piece), @tray_cell * 0.93)
  Rectangle { x: home.x - side / 2.0, y: home.y - side / 2.0, width: side, height: side }
}

// The box that chooses a position for the pad, which takes in its small digits too.
pub fn Layout.chooser(self, position: Int) -> Rectangle {
  top = @origin.y - chooser_margin
  Rectangle {
    x: @origin.x + F64(position * digit_pitch) * half_bar - chooser_margin,
    y: top,
    width: bar_length + 2.0 * chooser_margin,
    height: @cabinet_height - 2.0 * top,
  }
}

pub fn Layout.to_stage(self, on_grid: Vector) -> Vector { @origin.plus(on_grid.times(half_bar)) }

pub fn Layout.to_grid(self, on_stage: Vector) -> Vector {
  on_stage.minus(@origin).times(1.0 / half_bar)
}
