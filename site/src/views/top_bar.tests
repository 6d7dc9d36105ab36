import test_tabs { css, open_tab }
import ../page_helpers { Silence }
import ../sound { Speaker }

with test_tabs, Speaker = Silence {}

test "a round whose numbers may begin with a zero doesn't ask for two digits" {
  for (number, question) in [
    (20, "Make two numbers add up"),
    (15, "Make a correct long sum"),
    (10, "Take one number away from another"),
    (119, "Make a correct long subtraction"),
  ] {
    expect open_tab("/?round={number}").texts(css(".demand")) == [question]
  }
}
