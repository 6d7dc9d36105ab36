import test_tabs { css, open_tab }
import ../page_helpers {
  Silence, announced, answers, earned, found, marked, piece, placed, point_in_tray,
  point_on_display, press_keys, remark, start_over,
}
import ../sound { Speaker }

with test_tabs, Speaker = Silence {}

test "hints put right a wrong start, and then win the round" {
  tab = open_tab("/?round=3")
  press_keys(tab, "4 r right")
  expect tab.count(css(".piece.placed")) == 1
  tab.click("Hint")
  expect remark(tab) == "No answer has the pieces like that, so I’ve taken one off."
  expect tab.count(css(".piece.placed")) == 0
  tab.click("Hint")
  expect remark(tab) == "Try that one there. You’re on the way to an answer."
  press_keys(tab, "h h h")
  expect remark(tab) == "3 − 1 = 2 is correct!" and tab.is_disabled("Hint")
  expect tab.is_visible("That’s the only answer that these pieces have.")
}

test "hints lead to an answer that hasn't been found" {
  tab = open_tab("/")
  press_keys(tab, "h h h h c h")
  expect remark(tab) == "Try that one there. You’re on the way to a new answer."
  press_keys(tab, "h h h")
  expect answers(tab) == ["1 + 7 = 8", "3 + 4 = 7"]
}

test "a hint takes off a piece that leads only to an answer that's been found, and says which" {
  tab = open_tab("/")
  press_keys(tab, "h h h h")
  expect found(tab) == ["1 + 7 = 8"]
  press_keys(tab, "c 1 right h")
  expect placed(tab) == []
  expect remark(tab) == "No new answer has the pieces like that, so I’ve taken one off."
  expect announced(tab) == "The hint took off piece 1, which is selected."
}

// The other tests of the deal run as native code, and the page runs as JavaScript.
test "the page deals the last encore as the rules do, and hints find all of its answers" {
  set_time_limit(120s)
  tab = open_tab("/?round=9999")
  expect tab.name_of(piece(1)) == "Piece 1: right, right, up, link up, up, left. Not placed."
  expect tab.name_of(piece(7)) == "Piece 7: left, down, link left, left, down. Not placed."
  for _ in 0..4 { press_keys(tab, "c" + " h".repeat(9)) }
  expect answers(tab) == ["67 − 31 = 36", "69 − 12 = 57", "69 − 57 = 12", "96 − 71 = 25"]
  expect earned(tab) == ["Won", "Every answer"]
}

test "hints go on leading to a win once every answer has been found" {
  tab = open_tab("/?round=3")
  press_keys(tab, "h h h h c h")
  expect remark(tab) == "Try that one there. You’re on the way to an answer."
  press_keys(tab, "h h h")
  expect remark(tab) == "3 − 1 = 2 is correct!" and tab.is_visible("1 of 1 answer found")
}

test "a hint in the middle of a drag goes by the board as it was before the drag" {
  tab = open_tab("/?round=3")
  press_keys(tab, "h h h h backspace")
  point_in_tray(tab, 1)
  tab.pointer_down()
  point_on_display(tab, 0.5, 0.5)
  expect tab.count(css(".dragged")) == 1
  tab.press("h")
  tab.pointer_up()
  expect remark(tab) == "3 − 1 = 2 is correct!" and tab.count(css(".dragged")) == 0
}

test "in a tab that missed a start over, a hint names the piece that it leaves selected" {
  (tab, other) = (open_tab("/"), open_tab("/", browser: "other"))
  for each_tab in [tab, other] { each_tab.press("h") }
  start_over(other)
  tab.store(:local, "progress", other.stored(:local, "progress"), is_heard: false)
  tab.press("h")
  expect placed(tab) == [2] and marked(tab) == [2]
  expect announced(tab) == "The hint placed piece 2, which is selected."
}
