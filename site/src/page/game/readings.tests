import test_tabs { css }
import ../../fixtures/visitor { open_desert }

with test_tabs

test "a sign is green up to 10 minutes, yellow beyond that, and red for the longest waits" {
  set_time_limit(480s)
  tab = open_desert()
  expect tab.texts(css(".sign.clear"))
    == ["Coyote Wells no wait", "Salt Gate 10 min", "Two Palms no wait", "Dry Gulch no wait"]
  expect tab.texts(css(".sign.busy"))
    == ["Halfway 14 min", "Roadrunner 28 min", "Eagle Spring 23 min", "Tamarisk 19 min"]
  expect tab.texts(css(".sign.jammed span")) == ["Sweetwater"]
}
