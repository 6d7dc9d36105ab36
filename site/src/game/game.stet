// A round in play: the board, the pencil, and the piece that the player has in hand. Places are on
// the grid of rules/grid.stet, and a piece's place is that of its center.
import extra/undo
import ../rules/board { Board }
import ../rules/digits { Digit }
import ../rules/grid { Pose, Position, Spot, digit_pitch }
import ../rules/hints { Advice }
import ../rules/pencil { Pencil }
import ../rules/spots { open_spots }
import ../rules/wire { Wire }
import ./vector { Vector, bounds }

// How far a piece will jump to a spot. It's less than a bar, so a piece that's turned on the
// display doesn't wander off to the other half of its digit.
const reach = 1.5

// Why a piece is lying loose on the display, where it counts for nothing.
pub type Misfit = off_the_bars | bar_taken

pub type Whereabouts = in_tray | dragged(Vector) | loose(Vector) | placed(Vector)

// What the moves have left. It's what Undo brings back, and what's saved.
pub data Work { board: Board, pencil: Pencil }

pub type Game {
  pub readonly board: Board,
  pub readonly pencil: Pencil,
  pub readonly selected: Int? = none,
  // How each piece lies while it isn't placed.
  poses: List<Pose>,
  // Where the player last put the selected piece. Each turn tries again from here.
  aim: Vector? = none,
  // During a drag, this goes from the pointer to the piece.
  grip: Vector? = none,
  // The board as it was when the latest move ended.
  pub readonly settled: Board,
  history: undo.History<Work> = undo.History<Work>.new(),
}
  claim every pub method {
    if old @is_in_step() { @is_in_step() }
  }
  // A move changes no piece but the selected one, and never the question or a piece's shape.
  claim every pub method except [clear, find_another, undo, redo] {
    if old @is_in_step() { @settled.differs_only_in(old @settled, @selected) }
  }
  // Moving the pieces, or clearing them, leaves the pencil alone.
  claim every pub method except [write, rub_out_all, follow, find_another, undo, redo] {
    @pencil == old @pencil
  }

// The board that's shown is the settled one, apart from a piece that's being dragged. This is
// false partway through a move, so it's a claim of `new` and of each move, and not of the type.
pub spec fn Game.is_in_step(self) -> Bool {
  if @grip is none { return @board == @settled }
  @selected is not none and @aim is not none and @board.differs_only_in(@settled, @selected)
}

pub fn Game.new(work: Work) -> Game {
  claim result.is_in_step() and result.board == work.board and result.pencil == work.pencil

  Work { board, pencil } = work
  Game { board, pencil, poses: List.filled(board.wires.size, Pose {}), settled: board }
}

pub fn Game.work(self) -> Work { Work { board: @settled, pencil: @pencil } }

pub fn center(wire: Wire, spot: Spot) -> Vector {
  bounds(wire.joints.map(joint => spot.apply(joint))).center
}

pub fn Game.pose(self, piece: Int) -> Pose { @board.spots[piece]?.pose else @poses[piece] }

pub fn Game.is_dragging(self) -> Bool { @grip is not none }

pub fn Game.whereabouts(self, piece: Int) -> Whereabouts {
  if @board.spots[piece] is some(spot) { return :placed(center(@board.wires[piece], spot)) }
  if @selected != piece { return :in_tray }
  aim = @aim else return :in_tray
  if @is_dragging() { :dragged(aim) } else { :loose(aim) }
}

// Whether every piece lies in the tray as it was dealt, with nothing pencilled.
pub fn Game.is_as_dealt(self) -> Bool {
  for piece in 0..@board.wires.size {
    if @whereabouts(piece) is not :in_tray or @pose(piece) != Pose {} { return false }
  }

  @pencil.is_blank()
}

// The spot that the selected piece would take if it were let go now.
pub fn Game.landing(self) -> Spot? {
  claim if result is some(spot) {
    @selected is some(piece) and spot.pose == @pose(piece) and @board.has_room(piece, spot)
  }

  @nearest_spot(@board)
}

fn Game.nearest_spot(self, board: Board) -> Spot? {
  (piece, aim) = (try @selected, try @aim)
  wire = board.wires[piece]
  open_spots(board, piece, @pose(piece))
    .filter(spot => center(wire, spot).distance_to(aim) <= reach)
    .min_by(spot => center(wire, spot).distance_to(aim))
}

pub fn Game.misfit(self) -> Misfit? {
  if @whereabouts(try @selected) is not :loose(_) { return none }
  empty = Board(@board.question, @board.wires)
  if @nearest_spot(empty) is none { :off_the_bars } else { :bar_taken }
}

// A piece that was lying loose goes back to the tray once something else is selected.
pub fn Game.select(edit self, piece: Int?) {
  claim @selected == piece and @settled == old @settled

  if @selected == piece { return }
  @cancel_drag()
  @selected = piece
  @aim = none
}

// A piece on the display is held where it was pressed, and one from the tray by its center. `rise`
// raises it, so that a finger doesn't hide it.
pub fn Game.pick_up(edit self, piece: Int, pointer: Vector, rise: F64 = 0.0) {
  claim @selected == piece and @is_dragging() and @settled == old @settled

  @select(piece)
  place = match @whereabouts(piece) {
    :in_tray => pointer.minus(Vector { x: 0.0, y: rise })
    :dragged(place) | :loose(place) | :placed(place) => place
  }

  @lift(piece)
  @aim = place
  @grip = place.minus(pointer)
}

pub fn Game.drag_to(edit self, pointer: Vector) {
  claim @selected == old @selected and @board == old @board

  if @grip is some(grip) { @aim = pointer.plus(grip) }
}

pub fn Game.drop(edit self) {
  claim @selected == old @selected and not @is_dragging()

  // A piece lands where its outline was.
  claim if old @is_dragging() and old @landing() is some(spot) and @selected is some(piece) {
    @settled.spots[piece] == spot
  }

  if not @is_dragging() { return }
  @grip = none
  @set_down()
}

// Puts the dragged piece back where it was placed, or else in the tray.
pub fn Game.cancel_drag(edit self) {
  claim @selected == old @selected and not @is_dragging() and @settled == old @settled

  if not @is_dragging() { return }
  @board = @settled
  @grip = none
  @aim = none
}

// A tap selects a piece, and once it's selected each tap turns it.
pub fn Game.tap_piece(edit self, piece: Int) {
  claim @selected == piece

  if @selected == piece { @turn() } else { @select(piece) }
}

// A tap on the display sends the selected piece there, unless that's already placed.
pub fn Game.tap_stage(edit self, place: Vector) {
  claim @selected == old @selected or @selected is none

  piece = @selected else return
  @cancel_drag()
  if @board.spots[piece] is not none or not @is_over_display(place) { return @select(none) }
  @aim = place
  @set_down()
}

pub fn Game.turn(edit self) {
  claim @selected == old @selected
  claim if @selected is some(piece) { @pose(piece) == (old self).pose(piece).turned() }

  if @selected is some(piece) { @change_pose(piece, @pose(piece).turned()) }
}

pub fn Game.flip(edit self) {
  claim @selected == old @selected
  claim if @selected is some(piece) { @pose(piece) == (old self).pose(piece).flipped() }

  if @selected is some(piece) { @change_pose(piece, @pose(piece).flipped()) }
}

fn Game.change_pose(edit self, piece: Int, pose: Pose) {
  if @whereabouts(piece) is :placed(place) { @aim = @aim else place }
  @lift(piece)
  @poses[piece] = pose
  if not @is_dragging() { @set_down() }
}

// Returns the selected piece to the tray.
pub fn Game.put_back(edit self) {
  claim @selected == old @selected
  claim if @selected is some(piece) { @whereabouts(piece) is :in_tray }

  piece = @selected else return
  @cancel_drag()
  @lift(piece)
  @aim = none
  @settle()
}

// Moves the selected piece to the next or the previous spot that it fits, as it's now turned.
// Returns false if there's none.
pub fn Game.step(edit self, is_forward: Bool) -> Bool {
  claim @selected == old @selected
  claim if @selected is some(piece) and not old @is_dragging() {
    @pose(piece) == (old self).pose(piece)
  }

  claim if @selected is some(piece) {
    if result {
      @board.spots[piece] is not none
    } else {
      every spot: Spot {
        spot.pose != @pose(piece) or not @board.has_room(piece, spot)
      }
    }
  }

  piece = @selected else return false
  @cancel_drag()
  spots = open_spots(@board, piece, @pose(piece))
  if spots.is_empty() { return false }
  next = match spots.find_where(spot => @board.spots[piece] == spot) {
    some(current) => (current + if is_forward { 1 } else { -1 }).floor_mod(spots.size)
    none => if is_forward { 0 } else { spots.size - 1 }
  }

  _ = @board.place(piece, spots[next])
  @aim = none
  @settle()
  true
}

// The piece is left selected, so that the player can see which one it was.
pub fn Game.follow(edit self, advice: Advice) {
  claim if old @is_in_step() {
    match advice {
      :place(piece, spot) => @selected == piece
        and (@board.spots[piece] == spot or not (old @settled).has_room(piece, spot))
      :take_off(piece) => @selected == piece and @board.spots[piece] is none
      :rub_out(_) => @has_pieces_as_in(old self)
    }
  }

  claim @pencil.digits == match advice {
    :rub_out(position) => (old @pencil.digits).with_item_at(position, none)
    else => old @pencil.digits
  }

  match advice {
    :place(piece, spot) => {
      @select(none)
      @select(piece)
      _ = @board.place(piece, spot)
    }
    :take_off(piece) => {
      @select(none)
      @select(piece)
      @lift(piece)
    }
    :rub_out(position) => return @write(position, none)
  }

  @settle()
}

// Returns every piece to the tray.
pub fn Game.clear(edit self) {
  claim if old @is_in_step() { @board.is_same_puzzle(old @board) }
  claim every spot in @board.spots { spot is none }

  @lift_all()
  @settle()
}

// Clears the display and rubs out the pencil, in one step.
pub fn Game.find_another(edit self) {
  claim if old @is_in_step() { @board.is_same_puzzle(old @board) }
  claim every spot in @board.spots { spot is none }
  claim @pencil.is_blank()

  @lift_all()
  @settle_on(Work { board: @board, pencil: Pencil.blank(@board.question) })
}

// Pencils a digit in, or with none blanks the position.
pub fn Game.write(edit self, position: Position, digit: Digit?) {
  claim @pencil.digits == (old @pencil.digits).with_item_at(position, digit)
  claim @has_pieces_as_in(old self)

  var pencil = @pencil
  pencil.digits[position] = digit
  @settle_on(Work { board: @settled, pencil })
}

pub fn Game.rub_out_all(edit self) {
  claim @pencil.is_blank() and @has_pieces_as_in(old self)

  @settle_on(Work { board: @settled, pencil: Pencil.blank(@board.question) })
}

// Whether the games differ in nothing but their pencils and what there is to undo.
spec fn Game.has_pieces_as_in(self, other: Game) -> Bool {
  @board == other.board
    and @settled == other.settled
    and @selected == other.selected
    and @poses == other.poses
    and identical(@aim, other.aim)
    and identical(@grip, other.grip)
}

pub fn Game.can_undo(self) -> Bool { @history.can_undo() }

pub fn Game.can_redo(self) -> Bool { @history.can_redo() }

pub fn Game.undo(edit self) {
  @select(none)
  var work = @work()
  @history.undo(edit work)
  @go_to(work)
}

pub fn Game.redo(edit self) {
  @select(none)
  var work = @work()
  @history.redo(edit work)
  @go_to(work)
}

fn Game.go_to(edit self, work: Work) {
  @board = work.board
  @settled = work.board
  @pencil = work.pencil
}

fn Game.lift_all(edit self) {
  @select(none)
  for piece in 0..@board.wires.size { @lift(piece) }
}

fn Game.lift(edit self, piece: Int) {
  @poses[piece] = @pose(piece)
  @board.lift(piece)
}

// Places the selected piece if it fits near its aim. Otherwise it lies loose there, where the
// player can turn it until it does.
fn Game.set_down(edit self) {
  piece = @selected else return
  aim = @aim else return
  if @landing() is some(spot) {
    _ = @board.place(piece, spot)
  } else if not @is_over_display(aim) {
    @aim = none
  }

  @settle()
}

fn Game.is_over_display(self, place: Vector) -> Bool {
  right = F64(@board.question.digit_count() * digit_pitch - 2)
  -reach <= place.x <= right + reach and -reach <= place.y <= 4.0 + reach
}

fn Game.settle(edit self) { @settle_on(Work { board: @board, pencil: @pencil }) }

// Ends a move. One that left the display as it was isn't worth undoing.
fn Game.settle_on(edit self, take work: Work) {
  if work == @work() { return }
  @history.record(@work())
  @settled = work.board
  @pencil = work.pencil
}
