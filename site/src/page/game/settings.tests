import test_tabs
import ../../fixtures/visitor { count_of, open_desert, run_for }

with test_tabs

test "with no crowds the roads empty" {
  set_time_limit(480s)
  tab = open_desert()
  tab.type("Crowds", "0")
  run_for(tab, 14)
  expect count_of(tab, "Driving") + count_of(tab, "Charging") + count_of(tab, "In line") == 0
  expect tab.is_visible("Everyone who wanted to go has gone.")
}
