import codec
import sha256

fn answers_of(round: Round) -> Text { round.answers.map(it => round.write(it)).join(", ") }

// The wire as `Wire.parse` reads it.
fn spelled(wire: Wire) -> Text {
  wire.strokes
    .map(stroke => {
      capital = "{Char(stroke.heading.letter)}"
      if stroke.is_link { capital.lower_ascii() } else { capital }
    })
    .join("")
}

// All that saved progress relies on: the pieces in their order, and the answers as they're written.
fn deal(round: Round) -> Text {
  "{round.empty_board.wires.map(spelled).join(" ")}: {answers_of(round)}"
}

test "the show's rounds have these answers" {
  expect List.filled_by(show_length, index => answers_of(Round(index + 1))) == [
    "1 + 7 = 8, 3 + 4 = 7",
    "1 < 2, 1 < 3, 1 < 5",
    "3 − 1 = 2",
    "1 < 4 < 8",
    "1 + 8 = 9, 5 + 4 = 9, 8 + 1 = 9",
    "1 < 3 < 6 < 7, 1 < 5 < 6 < 7",
    "2 + 9 = 11, 6 + 5 = 11",
    "7 × 3 = 21",
    "18 ÷ 2 = 9, 18 ÷ 3 = 6, 18 ÷ 6 = 3, 18 ÷ 9 = 2",
    "21 − 2 = 19, 21 − 9 = 12",
    "1 + 7 + 5 = 13, 5 + 1 + 7 = 13",
    "1 < 3 < 6 < 7 < 9, 1 < 5 < 6 < 7 < 9",
    "12 × 6 = 72",
    "67 − 18 = 49, 67 − 19 = 48, 67 − 48 = 19, 67 − 49 = 18",
    "26 + 17 = 43",
  ]
}

test "the first encore of each kind, and the last of all, have these pieces and answers" {
  for (number, expected) in [
    (
      16,
      "UR LlDD DLLU LL UuLU DR RD: 0 < 1 < 2 < 3, 0 < 1 < 2 < 5, 0 < 1 < 3 < 5, "
        + "2 < 4 < 7 < 9, 3 < 4 < 7 < 9, 4 < 5 < 7 < 9",
    ),
    (17, "LD URDdD DdDL LDRD LL RrDD LU: 9 × 5 = 45, 9 × 7 = 63"),
    (18, "DRR UL UuURR DR LU DdDR RD: 8 − 2 = 6, 8 − 6 = 2"),
    (19, "RRdL DdDLUL LUR DDrRU LULD UuL: 18 − 5 = 13"),
    (20, "LURUrD LD DRU DDrR DLDR LD: 1 + 5 = 06, 6 + 6 = 12"),
    (21, "RrR DD DRUR LULD: 1 < 2 < 5"),
    (22, "DL LDdD DRURuU UR URD DD RrRD: 63 ÷ 7 = 9"),
    (23, "RUUrD RrD UR LDR URDR RUL DDlUU UuU URrDDR: 07 + 09 = 16, 10 + 69 = 79, 16 + 67 = 83"),
    (24, "UuUR ULD DRUR RR LU: 2 + 2 = 4, 2 + 7 = 9, 7 + 2 = 9"),
    (
      25,
      "DDlLU ULlD RR DDL LD ULDdR UR: 1 + 4 + 8 = 13, 1 + 8 + 4 = 13, 1 + 8 + 7 = 16, "
        + "4 + 1 + 8 = 13, 4 + 8 + 1 = 13, 7 + 1 + 8 = 16",
    ),
    (26, "DdLL LDR UUrRD DL ULDdR LUU DLU: 1 < 2 < 4 < 5 < 6, 1 < 3 < 4 < 5 < 6"),
    (27, "DRUuLU LuU URR LuU UrDR UuR LDLU: 19 × 3 = 57"),
    (
      28,
      "DRURD LlLUR LuR DrUR LD LL DL LLU UU: 86 − 11 = 75, 86 − 15 = 71, 86 − 71 = 15, "
        + "86 − 75 = 11",
    ),
    (
      9999,
      "RRUuUL UR LD LD RRuULD DRU LDlLD DL UR: 67 − 31 = 36, 69 − 12 = 57, 69 − 57 = 12, "
        + "96 − 71 = 25",
    ),
  ] {
    expect deal(Round(number)) == expected
  }
}

// People's saved answers and spots are for these very puzzles. If this fails, undo what changed the
// deal, rather than writing new fingerprints here. That may be the cutter, the order of the
// statements, the search, or a new version of Stet's `random`.
test "every round can be won, and is the puzzle that it has always been" {
  set_time_limit(300s)
  (first, last, fingerprint) = each(
    (1, 15, "50a4e1c62d640051"),
    (16, 999, "d6b4ad5bf99bf52a"),
    (1000, 1999, "a0b55333b4182aaf"),
    (2000, 2999, "dca116dc03626cf9"),
    (3000, 3999, "145b97515ea85e6c"),
    (4000, 4999, "7f9c6664f0ce4901"),
    (5000, 5999, "c6632e5499260595"),
    (6000, 6999, "468654eb28b99edd"),
    (7000, 7999, "faf4428900e6b175"),
    (8000, 8999, "fc550799dd751bcf"),
    (9000, 9999, "64dfd2aa1b253127"),
  )

  var hash = sha256.Sha256()
  for number in first..=last {
    round = Round(number)
    expect 1 <= round.answers.size <= cutter.max_answers
    expect Set.of(round.answers).size == round.answers.size
    expect round.empty_board.wires.size <= cutter.max_pieces
    hash.add("{deal(round)}\n")
  }

  expect codec.hex(hash.digest()[..8]) == fingerprint
}

expect title(15) == "Round 15" and title(16) == "Encore 1"
expect next(15) == 16 and next(9999) == 1
