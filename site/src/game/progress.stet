// What the browser keeps between visits.
import json { Json }
import ../rules/board { Board }
import ../rules/digits { Digit }
import ../rules/pencil { Pencil }
import ./game { Work }
import ./record { Record, Star }
import ./rounds { Round, RoundNumber, show_length }

pub type Progress { pub latest_round: RoundNumber = 1, records: Map<RoundNumber, Record> = Map() }
  // No star is ever taken away, nor an answer that one rests on.
  claim every method {
    every number, was in old @records {
      @records.get(number) is some(now)
        and (every star: Star {
          if was.has(star) { now.has(star) }
        })
        and every answer in was.found { now.found.has(answer) }
    }
  }
  // Once a hint has come before a round's first win, that stays so, and "No hints" is never gained.
  claim every method {
    every number, was in old @records {
      if was.was_hinted_first() {
        @records.get(number) is some(now) and now.was_hinted_first() and not now.has(:unaided)
      }
    }
  }
  // Nothing but a board that's recorded turns an answer face up.
  claim every method except [record_board] {
    every number, now in @records {
      every answer in now.face_up() {
        (old @records).get(number) is some(was) and was.face_up().has(answer)
      }
    }
  }

pub Progress is Json

pub fn Progress.new() -> Progress { Progress {} }

pub fn Progress.record(self, number: RoundNumber) -> Record { @records.get(number) else Record {} }

// Keeps the board, and its answer if it has a new one.
pub fn Progress.record_board(edit self, round: Round, board: Board) {
  spec was = old @record(round.number)
  spec is_win = board.verdict() is :correct(_)
  claim @record(round.number).has(:won) == (was.has(:won) or is_win)
  claim @record(round.number).has(:unaided)
    == (was.has(:unaided) or (is_win and not was.was_hinted_first()))
  claim @record(round.number).has(:complete)
    == (was.has(:complete) or (is_win and @record(round.number).has_each_answer(round)))

  // Nobody is told that they've found them all while the pieces can still make another.
  claim if @record(round.number).has(:complete) and not was.has(:complete) {
    every other: Board {
      if other.is_same_puzzle(round.empty_board) and other.verdict() is :correct(digits) {
        @record(round.number).face_up().has(round.write(digits))
      }
    }
  }

  // The only answer that's ever added is the one on the board, and it's added once.
  claim @record(round.number).found
    == if board.verdict() is :correct(digits) and not was.found.has(board.question.write(digits)) {
      was.found + [board.question.write(digits)]
    } else {
      was.found
    }

  // In the same way it's the only one that's turned face up, and it goes last in the list.
  claim @record(round.number).face_up()
    == if board.verdict() is :correct(digits)
        and not was.face_up().has(board.question.write(digits)) {
          was.face_up() + [board.question.write(digits)]
        } else {
          was.face_up()
        }

  claim @record(round.number).start_over_count == was.start_over_count
  claim @record(round.number).spots == board.spots and @record(round.number).pencil == was.pencil
  claim @record(round.number).was_hinted_first() == was.was_hinted_first()
  claim every other: RoundNumber {
    other == round.number or @record(other) == old @record(other)
  }

  edit record = @records.get_or_insert(round.number, Record {})
  record.spots = board.spots
  :correct(digits) = board.verdict() else return
  record.turn_face_up(board.question.write(digits))
  if record.unfound(round).is_empty() { record.has_found_all = true }
}

pub fn Progress.record_pencil(edit self, round: Round, pencil: Pencil) {
  // Pencilling isn't a hint, and changes no star, answer or piece.
  claim @record(round.number) == Record { ..old @record(round.number), pencil: pencil.digits }
  claim every other: RoundNumber {
    other == round.number or @record(other) == old @record(other)
  }

  @records.get_or_insert(round.number, Record {}).pencil = pencil.digits
}

// A hint counts only before the round's first win. No rule goes by `toward`, the answer that it led
// to, which is there for the stored form's sake.
pub fn Progress.record_hint(edit self, round: Round, toward: [Digit]) {
  spec was = old @record(round.number)
  claim @record(round.number).was_hinted_first() == (was.was_hinted_first() or not was.has(:won))
  claim every star: Star { @record(round.number).has(star) == was.has(star) }
  claim @record(round.number).found == was.found and @record(round.number).spots == was.spots
  claim @record(round.number).pencil == was.pencil
  claim @record(round.number).face_up() == was.face_up()
  claim @record(round.number).start_over_count == was.start_over_count
  claim every other: RoundNumber {
    other == round.number or @record(other) == old @record(other)
  }

  edit record = @records.get_or_insert(round.number, Record {})
  if not record.has(:won) { record.mark_hinted_first(round.write(toward)) }
}

// Empties the display, rubs out the pencil and turns every answer face down.
pub fn Progress.start_over(edit self, round: Round) {
  spec was = old @record(round.number)
  claim @record(round.number).face_up().is_empty()
  claim @board(round) == round.empty_board
  claim @pencil(round).is_blank()

  // Other tabs can tell that it's happened, however little else it changed.
  claim was == Record {} or @record(round.number).start_over_count > was.start_over_count

  // It takes no star away, and gives no second chance at "No hints".
  claim every star: Star { @record(round.number).has(star) == was.has(star) }
  claim @record(round.number).was_hinted_first() == was.was_hinted_first()
  claim every other: RoundNumber {
    other == round.number or @record(other) == old @record(other)
  }

  // The dialog lists the encores that have a record, so none may come or go.
  claim @records.keys() == old @records.keys()

  if edit @records.get(round.number) is some(record) {
    record.spots = []
    record.pencil = []
    record.turn_all_face_down()
  }
}

pub fn Progress.show_star_count(self) -> Int {
  @records.keys()
    .filter(number => number <= show_length)
    .sum(number => @record(number).star_count())
}

// The encores that have been begun, and the first that hasn't.
pub fn Progress.encores(self) -> List<RoundNumber> {
  var numbers = @records.keys().filter(number => number > show_length)
  var fresh = RoundNumber(show_length + 1)
  while numbers.has(fresh) {
    fresh = RoundNumber.of(fresh + 1) else return numbers.sorted()
  }

  numbers.push(fresh)
  numbers.sorted()
}

pub fn Progress.work(self, round: Round) -> Work {
  Work { board: @board(round), pencil: @pencil(round) }
}

// The board as it was left. Saved spots are placed by the rules like any others, so those that
// were damaged are left in the tray.
pub fn Progress.board(self, round: Round) -> Board {
  spec saved_spots = @record(round.number).spots
  claim result.is_same_puzzle(round.empty_board)
  claim if saved_spots.is_empty() { result == round.empty_board }

  // Whatever board of this round was kept comes back, with every piece where it was.
  claim every kept: Board {
    if kept.is_same_puzzle(round.empty_board) and kept.spots == saved_spots { result == kept }
  }

  var board = round.empty_board
  for piece, saved in @record(round.number).spots {
    invariant board.is_same_puzzle(round.empty_board)
    invariant if piece == 0 { board == round.empty_board }
    invariant every kept: Board {
      if kept.is_same_puzzle(board) and kept.spots == saved_spots {
        every other in 0..board.wires.size {
          board.spots[other] == if other < piece { kept.spots[other] } else { none }
        }
      }
    }

    if piece < board.wires.size and saved is some(spot) { _ = board.place(piece, spot) }
  }

  board
}

// The pencil as it was left. A position that wasn't saved is blank, as they all are in a record
// from before there was a pencil.
pub fn Progress.pencil(self, round: Round) -> Pencil {
  spec kept = @record(round.number).pencil
  claim result.digits.size == round.empty_board.question.digit_count()
  claim if kept.size == result.digits.size { result.digits == kept }
  claim if kept.is_empty() { result.is_blank() }

  saved = @record(round.number).pencil
  count = round.empty_board.question.digit_count()
  Pencil { digits: List.filled_by(count, position => saved.get(position) else none) }
}
