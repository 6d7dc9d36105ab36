// The pencil together with the rest of the game: hints, stars, Undo, saving and other tabs.
import random
import test_tabs { css, open_tab, wait }
import ./page_helpers {
  Silence, candidates, chosen, clashing, earned, first_round_keys, marked, piece, point_on_display,
  press_keys, remark, stencils, tally,
}
import ./sound { Speaker }

with test_tabs, Speaker = Silence {}

test "hints lead to the pencilled answer, and rub out a digit of one that's been found" {
  tab = open_tab("/?round=2")
  press_keys(tab, "p 1 5 h")
  expect remark(tab) == "Try that one there. You’re on the way to an answer."
  press_keys(tab, "h h")
  expect remark(tab) == "1 < 5 is correct!"
  press_keys(tab, "c h")
  expect tab.count(css(".placed")) == 0 and stencils(tab) == "1_"
  expect remark(tab) == "No new answer has those digits, so I’ve rubbed one out."
}

test "hints rub out two digits of a wrong guess, with the pad open, and then build on the rest" {
  set_time_limit(120s)
  tab = open_tab("/?round=14")
  press_keys(tab, "p 6 7")
  expect tally(tab) == ["9 of 28 bars pencilled", "12 true statements fit"]
  press_keys(tab, "1 9 1 9")
  expect tally(tab) == ["25 of 28 bars pencilled", "No true statement fits"]
  tab.press("h")
  expect stencils(tab) == "67_919"
  tab.press("h")
  expect stencils(tab) == "67__19" and tab.count(css(".placed")) == 0 and chosen(tab) == 6
  press_keys(tab, " h".repeat(9))
  expect remark(tab) == "67 − 48 = 19 is correct!"
}

test "a hint that rubs out a digit costs \"No hints\", though it's undone" {
  tab = open_tab("/")
  press_keys(tab, "p 1 2 3 h")
  expect stencils(tab) == "1_3"
  expect remark(tab) == "No answer has those digits, so I’ve rubbed one out."
  tab.click("Undo")
  expect stencils(tab) == "123"
  tab.reload()
  press_keys(tab, first_round_keys)
  expect remark(tab) == "3 + 4 = 7 is correct!" and earned(tab) == ["Won"]
}

test "a hint that rubs out a digit leaves a loose piece where it lies" {
  tab = open_tab("/?round=5")
  press_keys(tab, "p 2 escape 5 r right r h")
  expect stencils(tab) == "___" and marked(tab) == [5] and tab.count(css(".loose")) == 1
}

test "a hint that gives up a drag, and so puts a win back, rubs out no hidden digit" {
  tab = open_tab("/?round=2")
  press_keys(tab, "p 1 2 h h h")
  wait(1s)
  point_on_display(tab, 1.0, 1.5)
  tab.pointer_down()
  point_on_display(tab, 0.0, 1.0)
  tab.press("h")
  tab.pointer_up()
  expect remark(tab) == "1 < 2 is correct!"
  tab.press("c")
  expect stencils(tab) == "12"
}

test "the host blames the pencil for a piece that's taken off just when it's to blame" {
  (keys, line) = each(
    ("1 right", "No answer has those digits and pieces, so I’ve taken a piece off."),
    ("4 right", "No answer has the pieces like that, so I’ve taken one off."),
  )

  tab = open_tab("/")
  press_keys(tab, "p 3 4 escape {keys} h")
  expect remark(tab) == line and tab.count(css(".placed")) == 0 and stencils(tab) == "34_"
}

test "a win against the pencil earns \"No hints\", and \"Find another\" rubs the pencil out" {
  tab = open_tab("/")
  press_keys(tab, "p 3 4 7 escape 1 right")
  expect tab.name_of(piece(1))
    == "Piece 1: up, up, link right, right, down, down. On digit 1 lower right, "
      + "digit 1 upper right, digit 2 top, digit 2 upper right, digit 2 lower right."
  expect clashing(tab) == [2] and candidates(tab)[1] == "03789"
  tab.press("p")
  expect tally(tab) == ["12 of 12 bars pencilled", "No true statement fits"]
  press_keys(tab, "escape 4 left 3 left 2 r r left")
  expect remark(tab) == "1 + 7 = 8 is correct!"
  expect earned(tab) == ["Won", "No hints"] and stencils(tab) == "___"

  tab.click("Find another")
  expect tab.count(css(".placed")) == 0 and stencils(tab) == "___"
  tab.click("Undo")
  expect remark(tab) == "1 + 7 = 8 is correct!"
  tab.click("Clear")
  expect tab.count(css(".placed")) == 0 and stencils(tab) == "347"
}

test "the pencil is undone in order with the pieces, kept with its round and shared between tabs" {
  tab = open_tab("/")
  press_keys(tab, "p 3 escape 1 right p right 4")
  for (key, pencil, placed) in [
    ("ctrl+z", "3__", 1),
    ("ctrl+z", "3__", 0),
    ("ctrl+z", "___", 0),
    ("ctrl+shift+z", "3__", 0),
    ("ctrl+shift+z", "3__", 1),
    ("ctrl+shift+z", "34_", 1),
  ] {
    tab.press(key)
    expect stencils(tab) == pencil and tab.count(css("#piece-1.placed")) == placed
  }

  tab.reload()
  expect stencils(tab) == "34_" and tab.count(css("#piece-1.placed")) == 1
  expect stencils(open_tab("/?round=2")) == "__"

  other = open_tab("/?round=1")
  expect stencils(other) == "34_" and other.count(css("#piece-1.placed")) == 1
  other.click("Pencil")
  other.click("Rub out all")
  expect stencils(tab) == "___" and tab.count(css("#piece-1.placed")) == 1
}

test "another tab's move clears Undo, and closes the pad only by winning" {
  (tab, other) = (open_tab("/?round=2"), open_tab("/?round=2"))
  press_keys(tab, "p 1")
  press_keys(other, "p right 3")
  expect stencils(tab) == "13" and tab.is_disabled("Undo")
  press_keys(other, "h h")
  expect chosen(tab) == 2 and tally(tab) == ["7 of 7 bars pencilled", "1 true statement fits"]
  press_keys(other, "h")
  expect remark(tab) == "1 < 3 is correct!" and chosen(tab) is none
}

const mixed_keys: List<Text> = [
  "p", "p", "1", "2", "5", "left", "right", "backspace", "escape", "h", "h h h", "c", "ctrl+z",
  "ctrl+shift+z",
]

// The session's own claims are checked after each key too.
test "whatever two tabs do, they show the same pencil, and hints alone then win" {
  set_time_limit(240s)
  (one, other) = (open_tab("/?round=2"), open_tab("/?round=2"))
  var rng = random.new(each(1, 2)), pencilled = 0
  for _ in 0..80 {
    press_keys(if rng.below(4) == 0 { other } else { one }, mixed_keys[rng.below(mixed_keys.size)])
    expect stencils(one) == stencils(other) and candidates(one) == candidates(other)
    if stencils(one) != "__" { pencilled += 1 }
  }

  press_keys(one, " h".repeat(8))
  expect one.count(css(".won")) == 1 and pencilled > 0
}
