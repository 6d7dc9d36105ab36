import test_tabs { BoundingBox, BrowserTab, css, open_tab, role, wait }
import ../game/rounds { Round }
import ../page_helpers {
  answers, first_round_keys, marked, open_by_finger, press_keys, remark, start_over, stencils,
  tally,
}

with test_tabs

const parts: List<Text> = [
  ".logo", ".demand", ".answers", ".top-buttons", ".frame", ".applause", ".remark", ".controls",
]

// Phones either way up, with and without the browser's bars, and then small and large windows.
const window_sizes: List<(Int, Int)> = [
  (320, 454), (320, 568), (360, 560), (360, 640), (390, 664), (412, 780), (568, 320), (667, 331),
  (740, 360), (844, 340), (500, 500), (540, 521), (640, 400), (730, 540), (768, 1024), (1110, 700),
  (1366, 650),
]

fn is_within(inner: BoundingBox, outer: BoundingBox) -> Bool {
  outer.x - 0.5 <= inner.x <= outer.x + outer.width - inner.width + 0.5
    and outer.y - 0.5 <= inner.y <= outer.y + outer.height - inner.height + 0.5
}

fn faults(tab: BrowserTab, width: Int, height: Int) -> List<Text> {
  var found = List<Text>()
  if tab.overflows_horizontally(css("html")) { found.push("the page scrolls sideways") }
  (count, row) = (tab.bounding_box(css(".answers .count")), tab.bounding_box(css(".answers")))
  if not is_within(count, row) { found.push("the count is cropped") }
  boxes = parts.map(part => tab.bounding_box(css(part)))
  for index, box in boxes {
    is_inside = 0.0 <= box.x <= F64(width) - box.width and 0.0 <= box.y <= F64(height) - box.height
    if not is_inside { found.push("{parts[index]} is off the screen") }
    for earlier in 0..index {
      if box.overlaps(boxes[earlier]) { found.push("{parts[index]} covers {parts[earlier]}") }
    }
  }

  found
}

// These have the narrowest display, the longest question, the most pieces and the longest title.
test "a round that's won fits the window, and nothing covers anything else" {
  set_time_limit(240s)
  tab = open_tab("/?round={each(2, 9, 14, 9999)}")
  tab.set_reduced_motion(true)
  for _ in 0..2 { press_keys(tab, "c" + " h".repeat(9)) }
  for (width, height) in window_sizes {
    tab.resize(width, height)
    expect faults(tab, width, height).map(fault => "{width} by {height}: {fault}") == []
  }
}

test "a phone on its side has room for the way on from the first round" {
  tab = open_tab("/")
  tab.resize(844, 340)
  press_keys(tab, first_round_keys)
  wait(2s)
  link = tab.bounding_box(css(".applause a"))
  expect link.y + link.height <= tab.bounding_box(css(".remark")).y
}

// How many cells are in each of the tray's rows.
fn tray_rows(tab: BrowserTab) -> List<Int> {
  var rows = Map<Text, Int>()
  for cell in tab.bounding_boxes(css(".cell")) { rows.get_or_insert(cell.y.to_fixed(0), 0) += 1 }
  rows.values()
}

test "the tray has several rows on an upright phone, and one as soon as that's on its side" {
  set_time_limit(120s)
  cases: List<(Int, List<Int>)> = [(1, [2, 2]), (15, [4, 4]), (14, [3, 3, 3])]
  for (number, rows) in cases {
    tab = open_tab("/?round={number}")
    tab.resize(390, 664)
    expect tray_rows(tab) == rows
    tab.resize(844, 340)
    expect tray_rows(tab) == [rows.sum()]
  }
}

test "a narrow phone has room for the help button" {
  tab = open_tab("/?round=25")
  tab.resize(320, 568)
  button = tab.bounding_box("How to play")
  expect button.x + button.width <= 320.0
}

test "the count of answers can be read when they overflow their row" {
  set_time_limit(120s)
  tab = open_tab("/?round=9")
  tab.resize(390, 664)
  for _ in 0..2 { press_keys(tab, "c" + " h".repeat(7)) }
  count = tab.bounding_box(css(".answers .count", text: "2 of 4 answers found"))
  expect count.height <= tab.bounding_box(css(".answers")).height
}

// The found answers that show in full, after a press of the button that lists them if there is one.
fn readable_answers(tab: BrowserTab) -> List<Text> {
  has_button = tab.is_visible(css(".answers button"))
  if has_button { tab.click(css(".answers button")) }
  holder = if has_button { ".floating-panel" } else { ".answers" }
  (room, window) = (tab.bounding_box(css(holder)), tab.bounding_box(css(".studio")))
  boxes = tab.bounding_boxes(css("{holder} .found"))
  var readable = List<Text>()
  for index, answer in tab.texts(css("{holder} .found")) {
    box = boxes[index]
    if is_within(box, room)
        and is_within(box, window)
        and boxes.count(other => other.overlaps(box)) == 1
        and not tab.overflows_horizontally(css("{holder} .found", text: answer)) {
      readable.push(answer)
    }
  }

  if has_button { tab.click(css(".answers button")) }
  readable
}

// Hints find a round's answers in this order.
const round_14: List<Text> = ["67 − 18 = 49", "67 − 19 = 48", "67 − 48 = 19", "67 − 49 = 18"]

const encore_104: List<Text> = [
  "27 − 06 = 21", "57 − 06 = 51", "72 − 10 = 62", "75 − 10 = 65", "96 − 21 = 75", "96 − 25 = 71",
]

test "each answer that's found on a phone can be read, and the display stays where it was" {
  set_time_limit(240s)
  (number, in_order, width, height) = each(
    (14, round_14, 390, 844),
    (14, round_14, 360, 740),
    (119, encore_104, 320, 568),
    (119, encore_104, 844, 390),
  )

  tab = open_tab("/?round={number}")
  tab.set_reduced_motion(true)
  tab.resize(width, height)
  display = tab.bounding_box(css(".frame"))
  for count in 1..=in_order.size {
    press_keys(tab, "c" + " h".repeat(9))
    expect readable_answers(tab) == in_order[..count]
    expect tab.is_visible("{count} of {in_order.size} answers found")
    expect tab.bounding_box(css(".frame")) == display
  }
}

// These have the shortest answers, and then six of the longest under the longest title.
test "however many answers are found, each window shows them all, and keeps the display still" {
  set_time_limit(480s)
  round = Round(each(2, 9724))
  tab = open_tab("/?round={round.number}")
  tab.set_reduced_motion(true)
  displays = window_sizes.map(((width, height)) => {
    tab.resize(width, height)
    tab.bounding_box(css(".frame"))
  })

  in_order = round.answers.map(answer => round.write(answer))
  for count in 1..=in_order.size {
    press_keys(tab, "c" + " h".repeat(round.empty_board.wires.size))
    for index, (width, height) in window_sizes {
      tab.resize(width, height)
      var found = faults(tab, width, height)
      if readable_answers(tab) != in_order[..count] { found.push("an answer can't be read") }
      if tab.bounding_box(css(".frame")) != displays[index] { found.push("the display has moved") }
      expect found.map(fault => "{width} by {height}, with {count} found: {fault}") == []
    }
  }
}

test "the answers have a button only while they don't fit, and a finger or the keys can press it" {
  set_time_limit(120s)
  tab = open_by_finger("/?round=14")
  for _ in 0..3 { press_keys(tab, "c" + " h".repeat(9)) }
  button = role(:button, "3 of 4 answers found")
  expect answers(tab) == round_14[..3] + ["?"] and not tab.is_visible(button)

  tab.resize(360, 740)
  expect answers(tab) == []
  tab.tap(button)
  expect answers(tab) == round_14[..3]
  tab.tap(css(".remark"))
  for key in ["enter", "space"] {
    press_keys(tab, "1" + " shift+tab".repeat(4))
    expect tab.is_focused(button) and answers(tab) == []
    tab.press(key)
    expect answers(tab) == round_14[..3]
    tab.press("escape")
    expect tab.is_focused(button) and marked(tab) == [1] and tab.count(css(".won")) == 1
  }

  tab.resize(1280, 800)
  expect answers(tab) == round_14[..3] + ["?"] and not tab.is_visible(button)
  tab.resize(360, 740)
  tab.click("On to round 15")
  expect tab.is_visible("0 of 1 answer found") and not tab.is_visible(css(".answers button"))
}

// The least that WCAG allows a target, in pixels.
const fingertip = 24.0

fn pad_faults(tab: BrowserTab) -> List<Text> {
  var found = List<Text>()
  if tab.overflows_horizontally(css("html")) { found.push("the page scrolls sideways") }
  if tab.overflows_horizontally(css(".pad-tally")) { found.push("the tally spills over") }
  buttons = tab.bounding_boxes(css(".pad button, .controls button"))
  if buttons.any(box => min(box.width, box.height) < fingertip) { found.push("a button is small") }
  window = tab.bounding_box(css(".studio"))
  boxes = buttons + tab.bounding_boxes(css(".top-bar, .frame, .pad-tally span, .remark"))
  for index, box in boxes {
    if not is_within(box, window) { found.push("box {index} is off the screen") }
    if boxes.count(other => other.overlaps(box)) > 1 { found.push("box {index} is covered") }
  }

  found
}

// These have the narrowest display, the longest question, the most signs and the longest tally.
test "at each size a finger can work the pad, which covers nothing and moves nothing" {
  set_time_limit(480s)
  tab = open_by_finger("/?round={each(2, 9, 12, 14)}", is_still: true)
  blanks = stencils(tab)
  for (width, height) in window_sizes {
    tab.resize(width, height)
    still = css(".frame, [aria-label='The whole display'] button")
    before = tab.bounding_boxes(still)
    tab.tap("Pencil")
    var found = pad_faults(tab)
    for label in ["Position 2. Blank", "0", "Position 1. Blank", "9"] { tab.tap(label) }
    if stencils(tab) != "90" + blanks[2..] { found.push("a tap missed") }
    found.extend(pad_faults(tab))
    if tab.bounding_boxes(still) != before { found.push("the display or a button has moved") }
    for label in ["Blank", "Rub out all", "Done"] { tab.tap(label) }
    if stencils(tab) != blanks or tally(tab) != [] { found.push("a tap missed") }
    expect found.map(fault => "{width} by {height}: {fault}") == []
  }
}

test "a whole guess is pencilled on a phone by finger, and the display and the tray keep still" {
  set_time_limit(120s)
  (width, height) = each((320, 568), (844, 390))
  tab = open_by_finger("/?round=14", window: (width, height))
  (display, tray) = (tab.bounding_box(css(".frame")), tab.bounding_boxes(css(".cell, .piece")))
  for label in "Pencil 6 7 4 9 1 8".words() {
    tab.tap(label)
    expect tab.bounding_box(css(".frame")) == display and pad_faults(tab) == []
  }

  expect tally(tab) == ["28 of 28 bars pencilled", "1 true statement fits"]
  tab.tap("Done")
  expect stencils(tab) == "674918" and tab.bounding_box(css(".frame")) == display
  expect tab.bounding_boxes(css(".cell, .piece")) == tray
  tab.tap(css(".cell.tint-0"))
  expect marked(tab) == [1]
}

test "the host's lines about the pencil move the display at no size" {
  set_time_limit(120s)
  (keys, line, is_pad_open) = each(
    ("p 9 h", "No new answer has those digits, so I’ve rubbed one out.", true),
    (
      "p 1 5 escape 1 f right 2 r r right h",
      "No new answer has those digits and pieces, so I’ve taken a piece off.",
      false,
    ),
  )

  tab = open_tab("/?round=2")
  press_keys(tab, "h h h c")
  tab.reload()
  displays = window_sizes.map(((width, height)) => {
    tab.resize(width, height)
    tab.bounding_box(css(".frame"))
  })

  press_keys(tab, keys)
  expect remark(tab) == line
  for index, (width, height) in window_sizes {
    tab.resize(width, height)
    expect tab.bounding_box(css(".frame")) == displays[index]
    if is_pad_open { expect pad_faults(tab) == [] }
  }
}

// What's wrong with the open dialog's buttons, as targets for a finger.
fn dialog_faults(tab: BrowserTab, dialog: Str, labels: [Str]) -> List<Text> {
  var found = List<Text>()
  room = tab.bounding_box(css(dialog))
  if not is_within(room, tab.bounding_box(css(".studio"))) { found.push("it's off the screen") }
  if tab.overflows_horizontally(css(dialog)) { found.push("it scrolls sideways") }
  for label in labels {
    box = tab.bounding_box(label)
    if not is_within(box, room) { found.push("{label} is out of sight") }
    if min(box.width, box.height) < fingertip { found.push("{label} is small") }
  }

  found
}

// This has the longest title.
test "at each size a finger can back out of starting over, or say yes, with no scrolling" {
  set_time_limit(480s)
  tab = open_by_finger("/?round=9999", is_still: true)
  for (width, height) in window_sizes {
    tab.resize(width, height)
    tab.tap("Hint")
    tab.tap(css(".round-button"))
    var found = dialog_faults(tab, "dialog.panel", ["Start over"])
    button = tab.bounding_box("Start over")
    tab.tap("Start over")
    found.extend(dialog_faults(tab, "dialog.confirm", ["Cancel", "Yes, start over"]))
    if tab.bounding_box("Yes, start over").overlaps(button) { found.push("two taps say yes") }
    tab.tap("Cancel")
    if tab.count(css(".piece.placed")) != 1 { found.push("backing out moved a piece") }
    for label in ["Start over", "Yes, start over"] { tab.tap(label) }
    if tab.count(css(".piece.placed, dialog")) != 0 { found.push("a tap missed") }
    expect found.map(fault => "{width} by {height}: {fault}") == []
  }
}

test "an encore is started over on a phone by finger, and the same encores are listed" {
  set_time_limit(120s)
  tab = open_by_finger("/?round=20")
  press_keys(tab, "1 f r r right 2 r r r right 3 r right 4 right right 5 r r right 6 r r right")
  expect remark(tab) == "6 + 6 = 12 is correct!"
  tab.resize(320, 568)
  for is_after in [false, true] {
    tab.tap(css(".round-button"))
    expect tab.texts(css(".tile strong"))[15..] == ["Encore 1", "Encore 5"]
    expect tab.name_of(css(".tile[href$='=16'] .stars")) == "0 of 3 stars"
    expect tab.name_of(css(".tile[href$='=20'] .stars")) == "2 of 3 stars"
    if is_after { break }
    tab.tap("Start over")
    expect tab.is_visible("Start encore 5 over?")
    tab.tap("Yes, start over")
    expect tab.is_visible("0 of 2 answers found")
  }
}

test "starting over takes away the button that lists the answers, and the display keeps still" {
  set_time_limit(120s)
  tab = open_tab("/?round=14")
  tab.resize(360, 740)
  display = tab.bounding_box(css(".frame"))
  for _ in 0..4 { press_keys(tab, "c" + " h".repeat(9)) }
  expect tab.is_visible(css(".answers button"))
  start_over(tab)
  expect tab.is_visible("0 of 4 answers found") and not tab.is_visible(css(".answers button"))
  expect tab.count(css(".found")) == 0 and tab.bounding_box(css(".frame")) == display
  press_keys(tab, " h".repeat(9))
  expect readable_answers(tab) == round_14[..1] and not tab.is_visible(css(".answers button"))
}
