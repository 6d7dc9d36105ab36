// The places where a piece could go.
import ./board { Board, lines_up }
import ./grid { Pose, Spot }
import ./question { Question }
import ./wire { Wire, starts_beside_a_middle }

// Every spot at which the piece fits in this pose, from left to right and then from top to bottom.
pub fn open_spots(board: Board, piece: Int, pose: Pose) -> List<Spot> {
  require 0 <= piece < board.wires.size
  claim every spot: Spot {
    result.has(spot) == (spot.pose == pose and board.has_room(piece, spot))
  }

  var found = List<Spot>()
  for column in 0..2 * board.question.digit_count() {
    invariant every spot: Spot {
      found.has(spot)
        == (spot.pose == pose and spot.column < column and board.has_room(piece, spot))
    }

    for row in 0..3 {
      invariant every spot: Spot {
        found.has(spot)
          == (spot.pose == pose
            and (spot.column < column or (spot.column == column and spot.row < row))
            and board.has_room(piece, spot))
      }

      spot = Spot { pose, column, row }
      if board.fits(piece, spot) { found.push(spot) }
    }
  }

  prove every spot: Spot {
    if board.has_room(piece, spot) { spot.column < 2 * board.question.digit_count() }
  } by {
    starts_on_the_display(board.question, board.wires[piece], spot)
  }

  found
}

proof fn starts_on_the_display(question: Question, wire: Wire, spot: Spot) {
  claim if lines_up(question, wire, spot) { spot.column < 2 * question.digit_count() }

  starts_beside_a_middle(wire)
}
