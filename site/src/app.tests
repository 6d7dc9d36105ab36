import test_tabs { css, open_tab }

test "the first round shows an empty sum, and its pieces" with test_tabs {
  tab = open_tab("/")
  expect tab.is_visible("Make a correct sum")
  expect tab.texts(css(".sign")) == ["+", "="]
  expect tab.count(css(".place")) == 3 and tab.count(css(".candidate.possible")) == 30
  expect tab.count(css(".piece")) == 4
}
