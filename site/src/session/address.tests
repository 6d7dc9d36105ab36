import test_tabs { open_tab }
import ../page_helpers { Silence, anything, candidates, placed, press_keys }
import ../sound { Speaker }

with test_tabs, Speaker = Silence {}

test "a later visit finds the same round, as it was left" {
  tab = open_tab("/?round=3")
  press_keys(tab, "1 right")
  tab.visit("/")
  expect tab.address() == "/?round=3"
  expect candidates(tab) == ["45689", anything, anything]
}

test "with nothing saved, an address that names no round gets the first" {
  for query in ["0", "-3", "10000", "abc", ""] {
    tab = open_tab("/?round={query}")
    expect tab.address() == "/?round=1"
  }
}

test "an address that names no round gets the one that was last opened, as it was left" {
  tab = open_tab("/?round=3")
  press_keys(tab, "1 right")
  for query in ["abc", "0", "10000"] {
    tab.visit("/?round={query}")
    expect tab.address() == "/?round=3" and placed(tab) == [1]
  }
}

test "the last encore leads on to the first round" {
  set_time_limit(120s)
  tab = open_tab("/?round=9999")
  press_keys(tab, " h".repeat(9))
  tab.click("On to round 1")
  expect tab.address() == "/?round=1" and tab.title() == "Round 1 · Bent Wire Arithmetic"
}
