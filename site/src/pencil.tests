// The pencil together with the rest of the game: hints, stars, Undo, saving and other tabs.
import test_tabs { css, open_tab }
import ./page_helpers {
  Silence, chosen, earned, first_round_keys, marked, press_keys, remark, stencils, tally,
}
import ./sound { Speaker }

with test_tabs, Speaker = Silence {}

test "hints lead to the pencilled answer, and rub out a digit of one that's been found" {
  tab = open_tab("/?round=2")
  press_keys(tab, "p 1 5 h")
  expect remark(tab) == "Try that one there. You’re on the way to an answer."
  press_keys(tab, "h h")
  expect remark(tab) == "1 < 5 is correct!"
  press_keys(tab, "c h")
  expect tab.count(css(".placed")) == 0 and stencils(tab) == "1_"
  expect remark(tab) == "No new answer has those digits, so I’ve rubbed one out."
}

test "hints rub out two digits of a wrong guess, with the pad open, and then build on the rest" {
  set_time_limit(120s)
  tab = open_tab("/?round=14")
  press_keys(tab, "p 6 7")
  expect tally(tab) == ["9 of 28 bars pencilled", "12 true statements fit"]
  press_keys(tab, "1 9 1 9")
  expect tally(tab) == ["25 of 28 bars pencilled", "No true statement fits"]
  tab.press("h")
  expect stencils(tab) == "67_919"
  tab.press("h")
  expect stencils(tab) == "67__19" and tab.count(css(".placed")) == 0 and chosen(tab) == 6
  press_keys(tab, " h".repeat(9))
  expect remark(tab) == "67 − 48 = 19 is correct!"
}

test "a hint that rubs out a digit costs \"No hints\", though it's undone" {
  tab = open_tab("/")
  press_keys(tab, "p 1 2 3 h")
  expect stencils(tab) == "1_3"
  expect remark(tab) == "No answer has those digits, so I’ve rubbed one out."
  tab.click("Undo")
  expect stencils(tab) == "123"
  tab.reload()
  press_keys(tab, first_round_keys)
  expect remark(tab) == "3 + 4 = 7 is correct!" and earned(tab) == ["Won"]
}

test "a hint that rubs out a digit leaves a loose piece where it lies" {
  tab = open_tab("/?round=5")
  press_keys(tab, "p 2 escape 5 r right r h")
  expect stencils(tab) == "___" and marked(tab) == [5] and tab.count(css(".loose")) == 1
}

test "the host blames the pencil for a piece that's taken off just when it's to blame" {
  (keys, line) = each(
    ("1 right", "No answer has those digits and pieces, so I’ve taken a piece off."),
    ("4 right", "No answer has the pieces like that, so I’ve taken one off."),
  )

  tab = open_tab("/")
  press_keys(tab, "p 3 4 escape {keys} h")
  expect remark(tab) == line and tab.count(css(".placed")) == 0 and stencils(tab) == "34_"
}
