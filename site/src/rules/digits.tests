// Draws the bars in three rows of three characters.
fn picture(lit: [Bar]) -> List<Text> {
  [
    " {mark(lit, :top, "_")} ",
    mark(lit, :upper_left, "|") + mark(lit, :middle, "_") + mark(lit, :upper_right, "|"),
    mark(lit, :lower_left, "|") + mark(lit, :bottom, "_") + mark(lit, :lower_right, "|"),
  ]
}

fn mark(lit: [Bar], bar: Bar, symbol: Str) -> Text {
  if lit.has(bar) { symbol } else { " " }
}

fn candidates(lit: [Bar]) -> List<Digit> { all_digits.filter(digit => could_become(lit, digit)) }

test "the forms are those of a seven-bar display" {
  rows = [0, 1, 2].map(row => all_digits.map(digit => picture(form(digit))[row]).join(" "))
  expect rows == [
    " _       _   _       _   _   _   _   _ ",
    "| |   |  _|  _| |_| |_  |_    | |_| |_|",
    "|_|   | |_   _|   |  _| |_|   | |_|  _|",
  ]
}

test "each form reads as its own digit" (digit: Digit) { expect read(form(digit)) == digit }

test "a shape that's nearly a digit doesn't count" {
  expect read([]) is none
  expect read([:upper_left, :lower_left]) is none
  expect read([:upper_left, :top, :upper_right, :lower_right]) is none
  expect read(form(9).filter(bar => bar != :bottom)) is none
}

test "bars leave the digits whose forms include them" {
  expect candidates([]) == all_digits
  expect candidates([:lower_left]) == [0, 2, 6, 8]
  expect candidates(form(7)) == [0, 3, 7, 8, 9]
  expect candidates(form(8)) == [8]
}
