// The places where a piece could go.
import ./board { Board }
import ./grid { Pose, Spot }

// Every spot at which the piece fits in this pose, from left to right and then from top to bottom.
pub fn open_spots(board: Board, piece: Int, pose: Pose) -> List<Spot> {
  require 0 <= piece < board.wires.size
  claim every spot: Spot {
    result.has(spot) == (spot.pose == pose and board.has_room(piece, spot))
  }

  var found = List<Spot>()
  for column in 0..2 * board.question.digit_count() {
    for row in 0..3 {
      invariant every spot: Spot {
        found.has(spot)
          == (spot.pose == pose
            and (spot.column < column or (spot.column == column and spot.row < row))
            and board.has_room(piece, spot))
      }

      spot = Spot { pose, column, row }
      if board.fits(piece, spot) { found.push(spot) }
    }
  }

  // A wire starts beside a bar or a link, so it fits in no column that's past the display.
  prove every spot: Spot {
    if board.has_room(piece, spot) { spot.column < 2 * board.question.digit_count() }
  }

  found
}
