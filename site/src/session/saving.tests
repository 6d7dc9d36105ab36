import random
import test_tabs { css, open_blank_tab, open_tab }
import ../page_helpers {
  Silence, answers, anything, candidates, first_round_keys, found, one_below_three, press_keys,
  remark,
}
import ../sound { Speaker }

with test_tabs, Speaker = Silence {}

test "two tabs keep each other's answers" {
  set_time_limit(120s)
  (one, other) = (open_tab("/?round=2"), open_tab("/?round=1"))
  press_keys(one, one_below_three)
  press_keys(other, first_round_keys)
  one.visit("/?round=1")
  other.visit("/?round=2")
  expect found(one) == ["3 + 4 = 7"] and found(other) == ["1 < 3"]
}

test "a move in a tab that was left open doesn't wipe out another tab's board" {
  (left_open, other) = (open_tab("/?round=15"), open_tab("/?round=15"))
  press_keys(other, "h h h h h h h")
  other.close()
  press_keys(left_open, "h")
  left_open.reload()
  expect left_open.count(css(".placed")) == 8
}

test "Undo is kept through another tab's moves, unless they're in the same round" {
  (tab, elsewhere, same) = (open_tab("/?round=1"), open_tab("/?round=2"), open_tab("/?round=1"))
  press_keys(tab, "4 right")
  press_keys(elsewhere, "h")
  expect tab.is_enabled("Undo") and tab.count(css("#piece-4.selected")) == 1
  press_keys(same, "3 left")
  expect tab.is_disabled("Undo") and candidates(tab) == ["45689", anything, "345689"]
}

test "a tab that was frozen takes up the saved board when it's shown again" {
  (tab, other) = (open_tab("/"), open_tab("/", browser: "other"))
  press_keys(other, "4 right")
  tab.hide()
  tab.store(:local, "progress", other.stored(:local, "progress"), is_heard: false)
  tab.show()
  expect candidates(tab) == ["45689", anything, anything]
}

test "a board that couldn't be saved outlasts a spell in the background, and another tab's move" {
  (tab, elsewhere) = (open_tab("/"), open_tab("/?round=2"))
  tab.set_storage_full(true)
  press_keys(tab, "4 right")
  tab.hide()
  tab.show()
  tab.set_storage_full(false)
  press_keys(elsewhere, "h")
  expect candidates(tab) == ["45689", anything, anything]
}

// A win needs Chromium, which is too slow to open for each of many generated runs.
test "two tabs on one round show the same board, whichever makes each move" {
  set_time_limit(120s)
  (one, other) = (open_tab("/?round=2"), open_tab("/?round=2"))
  moves = ["1 f right", "2 r right", "2 backspace", "h", "ctrl+z", "ctrl+shift+z", "c"]
  var rng = random.new(1)
  for _ in 0..40 {
    press_keys(if rng.below(2) == 0 { one } else { other }, moves[rng.below(moves.size)])
    expect candidates(one) == candidates(other)
  }
}

test "the game can be played though what's saved is damaged, or nothing can be saved" {
  tab = open_blank_tab()
  tab.store(:local, "progress", `{"latest_round": "soon"`)
  tab.set_storage_full(true)
  tab.visit("/")
  press_keys(tab, first_round_keys)
  expect remark(tab) == "3 + 4 = 7 is correct!"
  expect answers(tab) == ["3 + 4 = 7", "?"]
}
