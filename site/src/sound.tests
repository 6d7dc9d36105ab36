import test_tabs { open_tab }
import ./page_helpers { Silence, placed, press_keys, start_over }

test "moves are heard, unless the sound is off" with test_tabs, Speaker = Silence {} {
  tab = open_tab("/")
  press_keys(tab, "1 r r r r right 3 left")
  expect Speaker.play.calls.map(call => call.args.notes[0].pitch) == [0, 2]
  tab.click("Sound")
  press_keys(tab, "4 left")
  expect Speaker.play.calls.size == 2
}

test "Undo and Redo each sound a note, and starting over sounds none"
    with test_tabs, Speaker = Silence {} {
  tab = open_tab("/")
  press_keys(tab, "1 right")
  expect Speaker.play.calls.size == 1
  tab.click("Undo")
  expect Speaker.play.calls.size == 2
  tab.click("Redo")
  expect Speaker.play.calls.size == 3
  start_over(tab)
  expect placed(tab) == []
  expect Speaker.play.calls.map(call => call.args.notes.size) == [1, 1, 1]
}

test "the sound stays off once it's been turned off" with test_tabs {
  tab = open_tab("/")
  expect tab.attribute("Sound", "aria-pressed") == "true"
  tab.click("Sound")
  tab.reload()
  expect tab.attribute("Sound", "aria-pressed") == "false"
}
