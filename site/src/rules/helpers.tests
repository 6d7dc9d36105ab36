import ./board { Board }
import ./grid { Column, Pose, Row, Spot, Turns }
import ./question { Question }
import ./wire { Wire }

pub fn board_of(question: Question, wires: Str) -> Board {
  Board(question, wires.words().list().map(word => Wire.parse(word) else panic("a bad wire")))
}

pub fn at(column: Column, row: Row, turns: Turns = 0, is_flipped: Bool = false) -> Spot {
  Spot { pose: Pose { turns, is_flipped }, column, row }
}
