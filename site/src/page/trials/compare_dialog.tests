import test_tabs { css, wait }
import ../../fixtures/visitor { come_back, compare, delete_map, open_desert, save_map }

with test_tabs

test "a map that another tab deletes after it's chosen can't be compared" {
  set_time_limit(480s)
  (tab, other) = (open_desert(has_gpu: false), open_desert(has_gpu: false))
  save_map(tab, "Mine")
  tab.click("Compare")
  tab.type("Second map", "“Mine”")
  delete_map(other, "Mine")
  tab.click("Compare them")
  expect tab.is_visible("The map “Mine” has been deleted.")
  wait(1s)
  expect tab.count(css(".trial")) == 0 and tab.is_visible("Compare them")
}

test "a damaged map can't be compared" {
  set_time_limit(480s)
  tab = open_desert()
  tab.store_file("maps/Torn", [255, 0])
  come_back(tab)
  compare(tab, "The opening map", "“Torn”")
  expect tab.is_visible("The map “Torn” is damaged, or breaks the limits.")
  expect tab.count(css(".trial")) == 0 and tab.is_visible("Compare them")
}
