import test_tabs { open_tab }
import ./page_helpers { Silence, press_keys }

test "moves are heard, unless the sound is off" with test_tabs, Speaker = Silence {} {
  tab = open_tab("/")
  press_keys(tab, "1 r r r r right 3 left")
  expect Speaker.play.calls.map(call => call.args.notes[0].pitch) == [0, 2]
  tab.click("Sound")
  press_keys(tab, "4 left")
  expect Speaker.play.calls.size == 2
}

test "the sound stays off once it's been turned off" with test_tabs {
  tab = open_tab("/")
  expect tab.attribute("Sound", "aria-pressed") == "true"
  tab.click("Sound")
  tab.reload()
  expect tab.attribute("Sound", "aria-pressed") == "false"
}
