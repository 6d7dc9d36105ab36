// What the browser keeps between visits.
import json { Json }
import ../rules/board { Board }
import ../rules/digits { Digit }
import ../rules/grid { Spot }
import ./rounds { Round, RoundNumber }

// `found` has the answers as they're written, in the order that they were found.
pub data Record is Json {
  spots: List<Spot?> = [],
  found: List<Text> = [],
  has_found_all: Bool = false,
}

pub fn Record.unfound(self, round: Round) -> List<List<Digit>> {
  round.answers.filter(answer => not @found.has(round.write(answer)))
}

// Hints lead to a new answer, for as long as there is one.
pub fn Record.wanted(self, round: Round) -> List<List<Digit>> {
  unfound = @unfound(round)
  if unfound.is_empty() { round.answers } else { unfound }
}

pub data Progress is Json {
  latest_round: RoundNumber = 1,
  records: Map<RoundNumber, Record> = Map(),
}

pub fn Progress.record(self, number: RoundNumber) -> Record { @records.get(number) else Record {} }

// Keeps the board, and its answer if it has a new one.
pub fn Progress.note(edit self, round: Round, board: Board) {
  edit record = @records.get_or_insert(round.number, Record {})
  record.spots = board.spots
  :correct(digits) = board.verdict() else return
  answer = board.question.write(digits)
  if not record.found.has(answer) { record.found.push(answer) }
  record.has_found_all = record.unfound(round).is_empty()
}

// The board as it was left. Saved spots are placed by the rules like any others, so those that
// were damaged are left in the tray.
pub fn Progress.board(self, round: Round) -> Board {
  var board = round.empty_board
  for piece, saved in @record(round.number).spots {
    if piece < board.wires.size and saved is some(spot) { _ = board.place(piece, spot) }
  }

  board
}
