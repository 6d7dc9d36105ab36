// The places where a piece could go.
import ./board { Board }
import ./grid { Pose, Spot }

// Every spot at which the piece fits in this pose, from left to right and then from top to bottom.
pub fn open_spots(board: Board, piece: Int, pose: Pose) -> List<Spot> {
  var found = List<Spot>()
  for column in 0..2 * board.question.digit_count() {
    for row in 0..=2 {
      spot = Spot { pose, column, row }
      if board.fits(piece, spot) { found.push(spot) }
    }
  }

  found
}
