// Each rule's tests are beside its module. This one is of the page as a whole.
import test_tabs { css }
import ./fixtures/places { tamarisk, two_palms }
import ./fixtures/visitor { open_desert, read_report, use_tool }

with test_tabs

test "the example in README.md runs as it's shown" {
  set_time_limit(480s)
  tab = open_desert(has_gpu: false)
  tab.click("Normal speed")
  use_tool(tab, "Unplug", [two_palms])
  use_tool(tab, "Charger", [tamarisk])
  tab.click("Compare")
  expect tab.value("First map") == "The opening map"
  expect tab.value("Second map") == "The map on screen"
  tab.click("Compare them")
  read_report(tab)
  expect tab.texts(css(".sentences li")) == [
    "13 travelers go on the second map who stayed home on the first.",
    "5 travelers stay home on the second map who went on the first.",
    "For the 745 who go on both, the average trip is 6 minutes quicker on the second map.",
  ]
  rows = tab.texts(css(".differences tbody tr"))
  expect [rows[2], rows[3], rows[8], rows[9]] == [
    "Plugs 39 39 same",
    "Arrived 750 758 +8",
    "Average time in line 42 min 37 min −5 min",
    "Longest time in line 4 h 41 4 h 53 +12 min",
  ]
}
