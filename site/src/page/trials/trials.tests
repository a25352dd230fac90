import test_tabs { BrowserTab, css, wait }
import ../../fixtures/places { halfway, jackrabbit, two_palms }
import ../../fixtures/travelers { findings_of }
import ../../fixtures/visitor {
  build_south_road, choose_beginning, come_back, count_of, make_stroke, open_desert, open_saved,
  read_report, run_for, save_as, save_map, save_over, use_tool,
}
import ../../world/opening

with test_tabs

const changed = css(".changed")

// Returns all that the report says of the map, and closes it.
fn figures(tab: BrowserTab) -> List<Text> {
  read_report(tab)
  found = tab.texts(css("dialog section"))
  tab.click("Close")
  found
}

fn says_changed(tab: BrowserTab) -> Bool {
  tab.click("Read the report")
  is_said = tab.count(changed) > 0
  tab.click("Close")
  is_said
}

test "the opening map's report is the same whatever the clock, the pace and the crowds" {
  set_time_limit(480s)
  (tab, found) = (open_desert(), findings_of(opening.build()))
  tab.click("Try this map")
  read_report(tab)
  went = found.everyone
  counts = [went.arrived, went.no_road, went.out_of_range, went.long_lines].map(n => "{n}")
  times = [found.average_trip, found.in_line.average, found.in_line.longest].map(
    minutes => words.minutes(minutes else panic("some went"))
  )
  expect tab.texts(css(".totals dd"))
    == ["1,518 km", "9", "39"] + counts + times + ["{found.over_patience}"]
  expect tab.count(changed) == 0
  tab.click("Close")
  first = figures(tab)

  tab.type("Crowds", "300")
  run_for(tab, 9)
  expect tab.texts(css("time")) == ["Saturday 0:00"] and not says_changed(tab)
  tab.click("Fast")
  tab.press("t")
  expect figures(tab) == first
}

test "with no roads, all 1,000 stay home and the times are dashes" {
  set_time_limit(480s)
  tab = open_desert()
  tab.press("r")
  expect tab.is_visible("There's no report yet. Try a map first.")
  choose_beginning(tab, "Start with no roads")
  tab.click("Try this map")
  read_report(tab)
  expect tab.texts(css(".totals dd"))
    == ["0 km", "0", "0", "0", "1,000", "0", "0", "–", "–", "–", "0"]
}

test "a saved map's report is the same on another visit, and says when the map is replaced" {
  set_time_limit(480s)
  tab = open_desert()
  build_south_road(tab)
  tab.click("Try this map")
  first = figures(tab)
  expect first[0].contains("Oases 9 Plugs 37")
  save_map(tab, "South road")
  come_back(tab)
  open_saved(tab, "South road")
  tab.click("Try this map")
  expect figures(tab) == first
  tab.click("Your maps")
  tab.click("Try South road")
  expect figures(tab) == first

  use_tool(tab, "Charger", [jackrabbit])
  expect not says_changed(tab)
  tab.click("Your maps")
  save_over(tab, "South road")
  tab.click("Close")
  expect says_changed(tab) and figures(tab) == first
}

fn percent_shown(tab: BrowserTab) -> Int {
  tab.value(css("progress")).to_int() else panic("progress is a number")
}

test "a trial is of the map as it was, can be canceled, and leaves the desert on screen alone" {
  set_time_limit(480s)
  (tab, other) = (open_desert(), open_desert())
  (tabs, desert) = ([tab, other], css(".sign, time, .tally, .panel li"))
  tab.click("Your maps")
  tab.click("Put the opening map on trial")
  expected = figures(tab)

  for it in tabs { it.click("Normal speed") }
  tab.click("Try this map")
  wait(250ms)
  (early, clock) = (percent_shown(tab), tab.texts(css("time")))
  for it in tabs { make_stroke(it, "Erase", [halfway]) }
  wait(500ms)
  expect early < percent_shown(tab) < 100 and tab.texts(css("time")) != clock
  expect tab.count(css(".sign")) == 8 and tab.texts(desert) == other.texts(desert)
  expect figures(tab) == expected and says_changed(tab)

  tab.click("Try this map")
  wait(1s)
  expect 0 < percent_shown(tab) < 100
  tab.click("Cancel")
  expect tab.count(css("progress")) == 0
  wait(10s)
  expect figures(tab) == expected and says_changed(tab)

  tab.click("Your maps")
  save_as(tab, "No Halfway")
  for _ in 0..8 {
    wait(250ms)
    expect tab.texts(desert) == other.texts(desert) and count_of(tab, "Driving") > 50
  }
}

test "a first trial that's canceled leaves no report, and a damaged map can't be tried" {
  set_time_limit(480s)
  tab = open_desert()
  tab.store_file("maps/Torn", "\{".bytes)
  come_back(tab)
  tab.click("Try this map")
  wait(1s)
  tab.click("Cancel")
  tab.click("Your maps")
  tab.click("Try Torn")
  expect tab.is_visible("The map “Torn” is damaged, or breaks the limits.")
  wait(10s)
  expect tab.count(css(".trial")) == 0
}

test "a trial that's begun while another is running takes its place" {
  set_time_limit(480s)
  tab = open_desert(has_gpu: false)
  use_tool(tab, "Unplug", [two_palms])
  tab.click("Try this map")
  wait(1s)
  expect 0 < percent_shown(tab) < 100
  tab.click("Your maps")
  tab.click("Put the opening map on trial")
  read_report(tab)
  for pause in [0s, 10s] {
    wait(pause)
    expect tab.texts(css("dialog h2")) == ["The opening map, on trial"]
    expect tab.texts(css(".totals dd"))[2..4] == ["39", "750"]
  }
}
