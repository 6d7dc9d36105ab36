import test_tabs { css, open_tab, wait }
import ../page_helpers { first_round_keys, press_keys }

test "the largest round fits the window, and the applause covers nothing" with test_tabs {
  set_time_limit(120s)
  tab = open_tab("/?round=14")
  press_keys(tab, "h h h h h h h h h")
  for (width, height) in [(1366, 650), (768, 1024), (360, 640), (740, 360)] {
    tab.resize(width, height)
    wait(2s)
    expect not tab.overflows_horizontally(css("html"))
    boxes = [".demand", ".top-buttons", ".frame", ".applause", ".remark", ".controls"].map(
      selector => tab.bounding_box(css(selector))
    )
    for index, box in boxes {
      expect 0.0 <= box.x and box.x + box.width <= F64(width)
      expect 0.0 <= box.y and box.y + box.height <= F64(height)
      expect not boxes[..index].any(other => other.overlaps(box))
    }
  }
}

test "a phone on its side has room for the way on from the first round" with test_tabs {
  tab = open_tab("/")
  tab.resize(844, 340)
  press_keys(tab, first_round_keys)
  wait(2s)
  link = tab.bounding_box(css(".applause a"))
  expect link.y + link.height <= tab.bounding_box(css(".remark")).y
}

test "a narrow phone has room for the help button" with test_tabs {
  tab = open_tab("/?round=25")
  tab.resize(320, 568)
  button = tab.bounding_box("How to play")
  expect button.x + button.width <= 320.0
}

test "the count of answers can be read when they overflow their row" with test_tabs {
  set_time_limit(120s)
  tab = open_tab("/?round=9")
  tab.resize(390, 664)
  for _ in 0..2 { press_keys(tab, "c" + " h".repeat(7)) }
  count = tab.bounding_box(css(".answers p", text: "2 of 4 answers found"))
  expect count.height <= tab.bounding_box(css(".answers")).height
}
