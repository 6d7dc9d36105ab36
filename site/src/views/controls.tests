import random
import test_tabs { css, open_tab }
import ../page_helpers {
  Silence, anything, candidates, first_round_keys, marked, piece, pieces, point_in_tray,
  point_on_display, press_keys, remark,
}
import ../sound { Speaker }

with test_tabs, Speaker = Silence {}

test "a round can be won from the keyboard" {
  tab = open_tab("/")
  press_keys(tab, first_round_keys)
  expect remark(tab) == "3 + 4 = 7 is correct!"
}

test "the focus selects a piece, Enter places it, and its name says where it is" {
  tab = open_tab("/")
  tab.focus(piece(1))
  tab.press("f")
  expect tab.name_of(piece(1)) == "Piece 1: up, up, link left, left, down, down. Not placed."
  tab.press_in(piece(3), "enter")
  expect tab.name_of(piece(3)) == "Piece 3: right, down. On digit 1 top, digit 1 upper right."
  tab.press("space")
  expect candidates(tab) == ["345689", anything, anything]
  tab.press("backspace")
  expect candidates(tab) == [anything, anything, anything]
}

test "keys do nothing while there's no such piece" {
  tab = open_tab("/")
  press_keys(tab, "5 0 ctrl+1 r f right backspace c ctrl+z")
  expect tab.count(css(".selected")) == 0 and candidates(tab) == [anything, anything, anything]
}

test "Clear can be undone, and redone" {
  tab = open_tab("/")
  expect tab.is_disabled("Undo") and tab.is_disabled("Redo") and tab.is_disabled("Clear")
  press_keys(tab, "4 right 3 left")
  tab.click("Clear")
  expect candidates(tab) == [anything, anything, anything]
  tab.click("Undo")
  expect candidates(tab) == ["45689", anything, "345689"]
  tab.press("ctrl+z")
  expect candidates(tab) == ["45689", anything, anything]
  tab.click("Redo")
  expect candidates(tab) == ["45689", anything, "345689"]
}

test "a key turns a piece in the middle of a drag, and Escape gives the drag up" {
  tab = open_tab("/")
  point_in_tray(tab, 3)
  tab.pointer_down()
  point_on_display(tab, 0.5, 1.5)
  press_keys(tab, "r r")
  tab.pointer_up()
  expect candidates(tab) == ["0268", anything, anything]

  point_in_tray(tab, 4)
  tab.pointer_down()
  point_on_display(tab, 2.5, 1.5)
  tab.press("escape")
  point_on_display(tab, 4.5, 1.5)
  tab.pointer_up()
  expect candidates(tab) == ["0268", anything, anything]
}

test "the selected piece is marked in the tray, on the display and where it lies loose" {
  tab = open_tab("/?round=5")
  expect marked(tab) == []
  press_keys(tab, "2")
  expect marked(tab) == [2]
  press_keys(tab, "right 1 right")
  expect marked(tab) == [1] and tab.count(css(".placed")) == 2
  press_keys(tab, "5 r right r")
  expect marked(tab) == [5] and tab.count(css(".loose")) == 1
  press_keys(tab, "escape")
  expect marked(tab) == []
}

test "Enter and Space step the piece that a hint marked, though another has the focus" {
  tab = open_tab("/")
  press_keys(tab, "2 h")
  expect candidates(tab) == ["0134789", "03789", anything] and tab.is_focused(piece(2))
  tab.press(each("enter", "space"))
  expect marked(tab) == [1] and tab.count(css(".cell.filled")) == 3
  expect candidates(tab) == [anything, "0134789", "03789"]
}

test "with no piece marked, Enter and Space mark the one that has the focus, and move nothing" {
  (tab, key) = (open_tab("/"), each("enter", "space"))
  press_keys(tab, each("1 escape", "1 right ctrl+z"))
  tab.press(key)
  expect marked(tab) == [1] and tab.count(css(".cell.filled")) == 4
  tab.press(key)
  expect marked(tab) == [1] and candidates(tab) == ["0134789", "03789", anything]
}

test "Enter and Space on a button press it, and step no piece" {
  (tab, key) = (open_tab("/"), each("enter", "space"))
  press_keys(tab, "4 tab tab tab")
  expect tab.is_focused("Hint")
  press_keys(tab, "{key} {key}")
  expect tab.count(css(".placed")) == 2 and tab.is_focused("Hint")
}

test "a winning display marks the piece that F will flip" {
  tab = open_tab("/?round=2")
  press_keys(tab, "h h h")
  for (key, number) in [("1", 1), ("tab", 2), ("tab", 3)] {
    tab.press(key)
    expect marked(tab) == [number] and remark(tab) == "1 < 2 is correct!"
  }

  tab.press("f")
  expect marked(tab) == [3] and remark(tab) == "1 < 3 is correct!"
  tab.press("escape")
  expect marked(tab) == []
}

const moving_keys: List<Text> = ["enter", "space", "left", "right", "r", "f", "backspace"]

// These part the mark from the focus in every way that there is.
const other_steps: List<Text> = [
  "1", "2", "3", "tab", "shift+tab", "escape", "h", "h", "h", "ctrl+z", "ctrl+shift+z", "c",
  "press", "release",
]

// A win needs Chromium, which is too slow to open for each of many generated runs.
test "whatever came before, the selected piece is marked, and keys move no other" {
  set_time_limit(240s)
  tab = open_tab("/?round=2")
  var rng = random.new(each(1, 2)), is_pressed = false, wins = 0, drags = 0
  for _ in 0..150 {
    steps = if rng.below(3) == 0 { moving_keys } else { other_steps }
    step = steps[rng.below(steps.size)]
    if step is "enter" | "space" and tab.count(css(".piece:focus")) == 0 { continue }
    (was_marked, before) = (marked(tab), pieces(tab))
    if step is "press" | "release" {
      if is_pressed { tab.pointer_up() }
      is_pressed = step == "press" and tab.count(css(".won")) == 0
      if not is_pressed { continue }
      point_in_tray(tab, rng.below(3) + 1)
      tab.pointer_down()
      point_on_display(tab, F64(rng.below(4)), 1.0)
    } else {
      tab.press(step)
    }

    expect marked(tab) == [1, 2, 3].filter(it => tab.count(css("#piece-{it}.selected")) == 1)
    if moving_keys.has(step) {
      for index, now in pieces(tab) { expect now == before[index] or was_marked == [index + 1] }
    }

    wins += tab.count(css(".won .piece.selected"))
    drags += tab.count(css(".dragged"))
  }

  expect wins > 0 and drags > 0
}
