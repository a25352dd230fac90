import test_tabs
import ../fixtures/visitor { chosen_pace, open_desert, press_times }

with test_tabs

test "the pace's keys stop at either end, and P goes on at normal speed" {
  set_time_limit(480s)
  tab = open_desert(has_gpu: false)
  tab.press(",")
  expect chosen_pace(tab) == "Pause"
  press_times(tab, ".", 5)
  expect chosen_pace(tab) == "Fastest"
  tab.press("p")
  expect chosen_pace(tab) == "Pause"
  tab.press("p")
  expect chosen_pace(tab) == "Normal speed"
}
