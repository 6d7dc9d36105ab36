import test_tabs { css, open_blank_tab, open_tab }
import ../page_helpers {
  Silence, earned, first_round_keys, found, one_below_three, one_plus_seven, open_picker,
  pick_round, press_keys, remark, three_less_one,
}
import ../sound { Speaker }

with test_tabs, Speaker = Silence {}

test "a win with no hint earns two stars, and the last answer earns the third" {
  tab = open_tab("/")
  press_keys(tab, first_round_keys)
  expect earned(tab) == ["Won", "No hints"]
  press_keys(tab, "c h h h h")
  expect earned(tab) == ["Won", "No hints", "Every answer"]
}

test "four hints cost the star, whichever answer the last piece makes" {
  for (keys, answer) in [
    ("3 r r r f right right right", "1 < 5 < 6 < 7"),
    ("3 r r r right", "1 < 3 < 6 < 7"),
  ] {
    tab = open_tab("/?round=6", browser: answer)
    press_keys(tab, "h h h h {keys}")
    expect found(tab) == [answer] and earned(tab) == ["Won"]
  }
}

test "no later answer makes up for a hint, but the next round starts afresh" {
  tab = open_tab("/?round=2")
  press_keys(tab, "h 2 r left 3 left")
  expect found(tab) == ["1 < 5"] and earned(tab) == ["Won"]
  press_keys(tab, "2 f 3 f 2 f")
  expect found(tab) == ["1 < 5", "1 < 2", "1 < 3"] and earned(tab) == ["Won", "Every answer"]
  open_picker(tab)
  expect tab.is_visible("You have 2 of the show’s 45 stars.")

  tab.click(css(".tile strong", text: "Round 3"))
  press_keys(tab, three_less_one)
  expect found(tab) == ["3 − 1 = 2"] and earned(tab) == ["Won", "No hints", "Every answer"]
}

test "a hint that takes a piece off costs the star too" {
  tab = open_tab("/?round=2")
  press_keys(tab, "2 right")
  expect tab.name_of(css(".placed")) == "Piece 2: up, right. On digit 1 upper left, digit 1 top."
  tab.click("Hint")
  expect remark(tab) == "No answer has the pieces like that, so I’ve taken one off."
  press_keys(tab, one_below_three)
  expect found(tab) == ["1 < 3"] and earned(tab) == ["Won"]
}

test "a first hint that places the last piece costs the star, as it comes before the win" {
  tab = open_tab("/")
  press_keys(tab, first_round_keys.replace("4 right", "h"))
  expect found(tab) == ["3 + 4 = 7"] and earned(tab) == ["Won"]
}

test "two tabs on one round earn \"Every answer\" between them" {
  set_time_limit(120s)
  (one, other) = (open_tab("/?round=2"), open_tab("/?round=2"))
  press_keys(one, one_below_three)
  press_keys(other, "3 f")
  expect earned(other) == ["Won", "No hints"]
  press_keys(one, "3 f 2 f")
  for tab in [one, other] {
    expect found(tab) == ["1 < 3", "1 < 2", "1 < 5"]
    expect earned(tab) == ["Won", "No hints", "Every answer"]
  }
}

test "a hint still counts after Undo and a reload" {
  tab = open_tab("/")
  tab.click("Hint")
  tab.click("Undo")
  tab.reload()
  press_keys(tab, first_round_keys)
  expect found(tab) == ["3 + 4 = 7"] and earned(tab) == ["Won"]
}

test "a hint still counts after an undo and a reload, and against every answer" {
  tab = open_tab("/")
  press_keys(tab, "h ctrl+z")
  tab.reload()
  press_keys(tab, one_plus_seven)
  expect found(tab) == ["1 + 7 = 8"] and earned(tab) == ["Won"]
  tab.click("Find another")
  tab.reload()
  press_keys(tab, first_round_keys)
  expect earned(tab) == ["Won", "Every answer"]
}

test "a hint still counts after Clear and a visit to another round" {
  tab = open_tab("/")
  tab.click("Hint")
  tab.click("Clear")
  for number in [2, 1] { pick_round(tab, number) }
  press_keys(tab, first_round_keys)
  expect found(tab) == ["3 + 4 = 7"] and earned(tab) == ["Won"]
}

test "a hint counts though nothing can be saved" {
  tab = open_tab("/")
  tab.set_storage_full(true)
  press_keys(tab, "h ctrl+z {first_round_keys}")
  expect found(tab) == ["3 + 4 = 7"] and earned(tab) == ["Won"]
}

test "a hint in one tab counts against a win in another" {
  set_time_limit(120s)
  (one, other) = (open_tab("/"), open_tab("/"))
  one.click("Hint")
  press_keys(other, "c {first_round_keys}")
  expect found(other) == ["3 + 4 = 7"] and earned(other) == ["Won"]
}

test "hints after the first win cost nothing" {
  tab = open_tab("/")
  press_keys(tab, first_round_keys)
  expect earned(tab) == ["Won", "No hints"]
  tab.click("Find another")
  for _ in 0..4 { tab.click("Hint") }
  expect found(tab) == ["3 + 4 = 7", "1 + 7 = 8"]
  expect earned(tab) == ["Won", "No hints", "Every answer"]
}

// An earlier page saved this. Round 6 was won after four hints, and was given "No hints". Round 1
// has had one hint.
const earlier_progress = `{"latest_round":1,"records":[[6,{"spots":[`
  + `{"pose":{"turns":3,"is_flipped":true},"column":6,"row":0},`
  + `{"pose":{"turns":2,"is_flipped":true},"column":1,"row":0},`
  + `{"pose":{"turns":3,"is_flipped":true},"column":3,"row":0},`
  + `{"pose":{"turns":1,"is_flipped":true},"column":5,"row":0},`
  + `{"pose":{"turns":2,"is_flipped":false},"column":4,"row":2}],`
  + `"found":["1 < 5 < 6 < 7"],"hinted":["1 < 3 < 6 < 7"],"has_found_all":false}],[1,{"spots":[`
  + `{"pose":{"turns":0,"is_flipped":false},"column":1,"row":2},null,null,null],`
  + `"found":[],"hinted":["1 + 7 = 8"],"has_found_all":false}]]}`

test "progress from an earlier page keeps its stars, and its hints count" {
  tab = open_blank_tab()
  tab.store(:local, "progress", earlier_progress)
  tab.visit("/?round=6")
  expect found(tab) == ["1 < 5 < 6 < 7"] and earned(tab) == ["Won", "No hints"]
  press_keys(tab, "c h h h h h")
  expect earned(tab) == ["Won", "No hints", "Every answer"]

  tab.visit("/?round=1")
  tab.click("Clear")
  press_keys(tab, first_round_keys)
  expect found(tab) == ["3 + 4 = 7"] and earned(tab) == ["Won"]
}
