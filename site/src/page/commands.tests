import test_tabs
import ../fixtures/visitor { chosen_pace, chosen_tool, open_desert, press_times }

with test_tabs

test "the pace's keys stop at either end, and P goes on at normal speed" {
  set_time_limit(480s)
  tab = open_desert(has_gpu: false)
  tab.press(",")
  expect chosen_pace(tab) == "Pause"
  press_times(tab, ".", 5)
  expect chosen_pace(tab) == "Fastest"
  tab.press("p")
  expect chosen_pace(tab) == "Pause"
  tab.press("p")
  expect chosen_pace(tab) == "Normal speed"
}

test "keys choose the tool and the pace" {
  set_time_limit(480s)
  tab = open_desert(has_gpu: false)
  tab.press("3")
  tab.press("p")
  tab.press(".")
  expect chosen_tool(tab) == "Wind"
  expect chosen_pace(tab) == "Fast"
}
