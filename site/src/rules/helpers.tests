import random
import ./board { Board }
import ./cutter
import ./digits { Digit }
import ./grid { Column, Pose, Row, Spot, Turns, all_poses }
import ./pencil { Pencil }
import ./question { Question }
import ./spots { open_spots }
import ./wire { Wire }

pub fn board_of(question: Question, wires: Str) -> Board {
  Board(question, wires.words().list().map(word => Wire.parse(word) else panic("a bad wire")))
}

pub fn at(column: Column, row: Row, turns: Turns = 0, is_flipped: Bool = false) -> Spot {
  Spot { pose: Pose { turns, is_flipped }, column, row }
}

// Reads a pencil such as "3_7".
pub fn pencil_of(text: Str) -> Pencil {
  Pencil { digits: text.bytes.map(letter => Digit.of(Int(letter) - '0')) }
}

// A puzzle with up to this many of its pieces placed at random.
pub fn muddle(question: Question, seed: u8, count: Int) -> Board {
  var board = cutter.make_puzzle(question, seed), rng = random.new(seed)
  for piece in 0..min(count, board.wires.size) {
    pose = all_poses[rng.below(8)]
    if rng.choice(open_spots(board, piece, pose)) is some(spot) { _ = board.place(piece, spot) }
  }

  board
}
