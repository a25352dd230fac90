import shading { vec2 }
import test_tabs { css, wait }
import ../../fixtures/places { tamarisk }
import ../../fixtures/visitor {
  asks_to_start_over, choose_beginning, chosen_pace, chosen_tool, color_of, count_of, delete_listed,
  is_asphalt, open_desert, run_for, save_as, take_a_look, trial_totals, use_tool,
}

with test_tabs

test "the desert can begin again with no roads, and then with the holiday under way" {
  set_time_limit(480s)
  tab = open_desert()
  tab.press("?")
  tab.click("Start with no roads")
  wait(1s)
  take_a_look(tab)
  expect tab.texts(css("time")) == ["Friday 7:00"] and count_of(tab, "Driving") == 0
  expect tab.count(css(".sign")) == 0 and color_of(tab, vec2(266, 177)).r > 200

  choose_beginning(tab, "Start over")
  expect tab.count(css(".sign")) == 9 and count_of(tab, "Driving") > 50
}

test "starting over brings other traffic, and keeps the tool, the crowds, the pace and the report" {
  set_time_limit(480s)
  tab = open_desert(has_gpu: false)
  _ = trial_totals(tab)
  tab.click("Wind")
  tab.type("Crowds", "200")
  choose_beginning(tab, "Start over")
  expect chosen_tool(tab) == "Wind" and tab.value("Crowds") == "200" and chosen_pace(tab) == "Pause"
  expect tab.is_visible("Read the report") and tab.texts(css("time")) == ["Friday 15:00"]
  counts = ["Driving", "Charging", "In line", "Arrived", "Stayed home"].map(it => count_of(tab, it))
  expect counts == [147, 30, 27, 68, 86]
}

test "beginning again asks first, if the map has been changed" {
  set_time_limit(480s)
  tab = open_desert()
  (choice, signs) = each(("Start over", 9), ("Start with no roads", 0))
  use_tool(tab, "Highway", [vec2(90, 310), vec2(130, 310), vec2(170, 310)])
  run_for(tab, 1)
  before = tab.texts(css(".sign, .panel"))
  tab.click("How it works")
  tab.click(choice)
  expect tab.is_visible("{choice}?")
  tab.click("Keep my map")
  tab.click(choice)
  tab.press("escape")
  tab.click("Back to the desert")
  wait(1s)
  take_a_look(tab)
  expect tab.texts(css(".sign, .panel")) == before and is_asphalt(color_of(tab, vec2(150, 311.5)))

  tab.click("How it works")
  tab.click(choice)
  tab.click("Discard my changes")
  wait(1s)
  take_a_look(tab)
  expect tab.count(css(".sign")) == signs and not is_asphalt(color_of(tab, vec2(150, 311.5)))

  run_for(tab, 1)
  later = tab.texts(css("time"))
  choose_beginning(tab, choice)
  expect tab.count(css("dialog")) == 0 and tab.texts(css("time")) != later
}

test "beginning again asks once the saved copy is gone, or if it was never kept" {
  set_time_limit(480s)
  tab = open_desert()
  use_tool(tab, "Charger", [tamarisk])
  tab.click("Your maps")
  is_full = each(true, false)
  tab.set_storage_full(is_full)
  save_as(tab, "Mine")
  if not is_full { delete_listed(tab, "Mine") }

  tab.click("Close")
  expect asks_to_start_over(tab)
}
