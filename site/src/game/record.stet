// What's kept of one round. The rules come first, and know nothing of how that's stored.
import json { Json }
import ../rules/digits { Digit }
import ../rules/grid { Spot }
import ./rounds { Round }

pub table Star | label: Str     | meaning: Str {
  won          | "Won"          | "Light up any true statement."
  unaided      | "No hints"     | "Win the round before you take any hint in it."
  complete     | "Every answer" | "Find all that the pieces can make."
}

pub fn Record.has(self, star: Star) -> Bool {
  match star {
    :won => @was_ever_won()
    :unaided => @was_ever_won() and not @was_hinted_first()
    :complete => @has_found_all
  }
}

pub fn Record.star_count(self) -> Int { Star.all.count(star => @has(star)) }

pub spec fn Record.has_each_answer(self, round: Round) -> Bool {
  every answer in round.answers { @face_up().has(round.write(answer)) }
}

pub fn Record.unfound(self, round: Round) -> List<List<Digit>> {
  claim every answer: List<Digit> {
    result.has(answer) == (round.answers.has(answer) and not @face_up().has(round.write(answer)))
  }

  round.answers.filter(answer => not @face_up().has(round.write(answer)))
}

// Hints lead to a new answer, for as long as there is one.
pub fn Record.wanted(self, round: Round) -> List<List<Digit>> {
  claim result.is_empty() == round.answers.is_empty()

  // None is left out, or a hint could take apart a board that's on the way to it.
  claim every answer: List<Digit> {
    result.has(answer)
      == (round.answers.has(answer)
        and (@has_each_answer(round) or not @face_up().has(round.write(answer))))
  }

  unfound = @unfound(round)
  if unfound.is_empty() { round.answers } else { unfound }
}

// The rest of this file is there for the stored form's sake. That can't change, since earlier
// versions of the page read and write it too. It holds two simple things in a roundabout way, so
// only the functions below use the lists of answers:
//
// - Which answers are face up. They're in `found` until the round is first started over, and in
//   `found_again` from then on, since `found` has to keep the answers that the stars rest on.
// - Whether a hint came before the first win. A yes is stored as a `hinted` that isn't empty and
//   has all of `found`. An earlier version gave "No hints" for any answer that wasn't in `hinted`,
//   and a star that it gave stands.
pub data Record is Json {
  spots: List<Spot?> = [],
  pencil: List<Digit?> = [],
  // Every answer that was ever made, as it's written, in the order of finding.
  found: List<Text> = [],
  hinted: List<Text> = [],
  has_found_all: Bool = false,
  start_over_count: Size = 0,
  found_again: List<Text> = [],
}

fn Record.was_ever_won(self) -> Bool { not @found.is_empty() }

// The answers that count as found, in order. They're the only ones that the player may be shown.
pub fn Record.face_up(self) -> read List<Text> {
  if @start_over_count == 0 { @found } else { @found_again }
}

pub fn Record.turn_face_up(edit self, answer: Str) {
  // `hinted` has to keep up with `found`, or its yes would turn into a no.
  if @was_hinted_first() and not @hinted.has(answer) { @hinted.push(answer) }
  if not @found.has(answer) { @found.push(answer) }
  if @start_over_count > 0 and not @found_again.has(answer) { @found_again.push(answer) }
}

// This counts as starting the round over.
pub fn Record.turn_all_face_down(edit self) {
  @start_over_count += 1
  @found_again = []
}

pub fn Record.was_hinted_first(self) -> Bool {
  // "No hints" is read from a record as it always has been.
  claim (@was_ever_won() and not result) == any answer in @found { not @hinted.has(answer) }

  not @hinted.is_empty() and @found.all(answer => @hinted.has(answer))
}

// Makes `was_hinted_first` true of a round that was never won. Any answer would do for that, but
// the stored form has the one that the hint led toward.
pub fn Record.mark_hinted_first(edit self, toward: Str) {
  if not @hinted.has(toward) { @hinted.push(toward) }
}
