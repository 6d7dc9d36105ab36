import test_tabs { css, open_tab, wait }
import ../page_helpers { press_keys }

test "the largest round fits the window, and the applause covers nothing" with test_tabs {
  set_time_limit(120s)
  tab = open_tab("/?round=14")
  press_keys(tab, "h h h h h h h h h")
  for (width, height) in [(1366, 650), (768, 1024), (360, 640), (740, 360)] {
    tab.resize(width, height)
    wait(2s)
    expect not tab.overflows_horizontally(css("html"))
    boxes = [".demand", ".top-buttons", ".frame", ".applause", ".remark", ".controls"].map(
      selector => tab.bounding_box(css(selector))
    )
    for index, box in boxes {
      expect 0.0 <= box.x and box.x + box.width <= F64(width)
      expect 0.0 <= box.y and box.y + box.height <= F64(height)
      expect not boxes[..index].any(other => other.overlaps(box))
    }
  }
}
