import test_tabs { open_tab }
import ../page_helpers { Silence, anything, candidates, press_keys }
import ../sound { Speaker }

with test_tabs, Speaker = Silence {}

test "a later visit finds the same round, as it was left" {
  tab = open_tab("/?round=3")
  press_keys(tab, "1 right")
  tab.visit("/")
  expect tab.address() == "/?round=3"
  expect candidates(tab) == ["45689", anything, anything]
}

test "with nothing saved, an address that names no round gets the first" {
  for query in ["0", "-3", "10000", "abc", ""] {
    tab = open_tab("/?round={query}")
    expect tab.address() == "/?round=1"
  }
}
