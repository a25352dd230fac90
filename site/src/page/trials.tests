import test_tabs { BrowserTab, css, wait }
import ../fixtures/places { halfway, jackrabbit, two_palms }
import ../fixtures/travelers { findings_of }
import ../fixtures/visitor {
  build_south_road, choose_beginning, come_back, count_of, make_stroke, open_desert, open_saved,
  read_report, run_for, save_as, save_map, save_over, use_tool,
}
import ../trial/findings { Visits }
import ../world/opening

with test_tabs

const changed = css(".changed")

// Returns all that the report says of the map, and closes it.
fn figures(tab: BrowserTab) -> List<Text> {
  read_report(tab)
  found = tab.texts(css("dialog section"))
  tab.click("Close")
  found
}

fn says_changed(tab: BrowserTab) -> Bool {
  tab.click("Read the report")
  is_said = tab.count(changed) > 0
  tab.click("Close")
  is_said
}

test "the opening map's report is the same whatever the clock, the pace and the crowds" {
  set_time_limit(480s)
  (tab, found) = (open_desert(), findings_of(opening.build()))
  tab.click("Try this map")
  read_report(tab)
  went = found.everyone
  counts = [went.arrived, went.no_road, went.out_of_range, went.long_lines].map(n => "{n}")
  times = [found.average_trip, found.in_line.average, found.in_line.longest].map(
    minutes => words.minutes(minutes else panic("some went"))
  )
  expect tab.texts(css(".totals dd"))
    == ["1,518 km", "9", "39"] + counts + times + ["{found.over_patience}"]
  expect tab.count(changed) == 0
  tab.click("Close")
  first = figures(tab)

  tab.type("Crowds", "300")
  run_for(tab, 9)
  expect tab.texts(css("time")) == ["Saturday 0:00"] and not says_changed(tab)
  tab.click("Fast")
  tab.press("t")
  expect figures(tab) == first
}

test "with no roads, all 1,000 stay home and the times are dashes" {
  set_time_limit(480s)
  tab = open_desert()
  tab.press("r")
  expect tab.is_visible("There's no report yet. Try a map first.")
  choose_beginning(tab, "Start with no roads")
  tab.click("Try this map")
  read_report(tab)
  expect tab.texts(css(".totals dd"))
    == ["0 km", "0", "0", "0", "1,000", "0", "0", "–", "–", "–", "0"]
}

test "a saved map's report is the same on another visit, and says when the map is replaced" {
  set_time_limit(480s)
  tab = open_desert()
  build_south_road(tab)
  tab.click("Try this map")
  first = figures(tab)
  expect first[0].contains("Oases 9 Plugs 37")
  save_map(tab, "South road")
  come_back(tab)
  open_saved(tab, "South road")
  tab.click("Try this map")
  expect figures(tab) == first
  tab.click("Your maps")
  tab.click("Try South road")
  expect figures(tab) == first

  use_tool(tab, "Charger", [jackrabbit])
  expect not says_changed(tab)
  tab.click("Your maps")
  save_over(tab, "South road")
  tab.click("Close")
  expect says_changed(tab) and figures(tab) == first
}

fn percent_shown(tab: BrowserTab) -> Int {
  tab.value(css("progress")).to_int() else panic("progress is a number")
}

test "a trial is of the map as it was, can be canceled, and leaves the desert on screen alone" {
  set_time_limit(480s)
  (tab, other) = (open_desert(), open_desert())
  (tabs, desert) = ([tab, other], css(".sign, time, .tally, .panel li"))
  tab.click("Your maps")
  tab.click("Put the opening map on trial")
  expected = figures(tab)

  for it in tabs { it.click("Normal speed") }
  tab.click("Try this map")
  wait(250ms)
  (early, clock) = (percent_shown(tab), tab.texts(css("time")))
  for it in tabs { make_stroke(it, "Erase", [halfway]) }
  wait(500ms)
  expect early < percent_shown(tab) < 100 and tab.texts(css("time")) != clock
  expect tab.count(css(".sign")) == 8 and tab.texts(desert) == other.texts(desert)
  expect figures(tab) == expected and says_changed(tab)

  tab.click("Try this map")
  wait(1s)
  expect 0 < percent_shown(tab) < 100
  tab.click("Cancel")
  expect tab.count(css("progress")) == 0
  wait(10s)
  expect figures(tab) == expected and says_changed(tab)

  tab.click("Your maps")
  save_as(tab, "No Halfway")
  for _ in 0..8 {
    wait(250ms)
    expect tab.texts(desert) == other.texts(desert) and count_of(tab, "Driving") > 50
  }
}

test "a first trial that's canceled leaves no report, and a damaged map can't be tried" {
  set_time_limit(480s)
  tab = open_desert()
  tab.store_file("maps/Torn", "\{".bytes)
  come_back(tab)
  tab.click("Try this map")
  wait(1s)
  tab.click("Cancel")
  tab.click("Your maps")
  tab.click("Try Torn")
  expect tab.is_visible("The map “Torn” is damaged, or breaks the limits.")
  wait(10s)
  expect tab.count(css(".trial")) == 0
}

fn percent_at(tab: BrowserTab, target: Str, attribute: Str) -> F64 {
  tab.attribute(target, attribute)?.replace("%", "").to_float() else panic("it's a percentage")
}

// Reads the bars of the card that `card` selects by its chart's marks, as hours and cars.
fn read_chart(tab: BrowserTab, card: Str) -> List<(Int, Int)> {
  top = tab.texts(css("{card} .cars text"))[2].to_float() else panic("a mark is a number")
  expect percent_at(tab, css("{card} .cars text:nth-of-type(3)"), "y") == 0
  expect percent_at(tab, css("{card} .cars text:nth-of-type(1)"), "y") == 100
  saturday = percent_at(tab, css("{card} .hours text", text: "Sat"), "x")
  List.filled_by(tab.count(css("{card} rect")), k => {
    bar = css("{card} rect:nth-of-type({k + 1})")
    (x, y) = (percent_at(tab, bar, "x"), percent_at(tab, bar, "y"))
    expect (y + percent_at(tab, bar, "height") - 100).abs() < 0.01 and y >= 0
    ((x / saturday * 24).round().to_int_clamped(), ((1 - y / 100) * top).round().to_int_clamped())
  })
}

// Each of the cards that `list` selects has the right figures and chart.
pub fn expect_cards(tab: BrowserTab, list: Str, oases: [Visits]) {
  expect tab.texts(css("{list} h4")) == oases.map(it => it.name)
  expect tab.texts(css("{list} .plugs")) == oases.map(it => it.plugs.with_noun("plug", "plugs"))
  for k, oasis in oases {
    card = "{list} li:nth-of-type({k + 1})"
    waits = [oasis.waits.average, oasis.waits.longest].map(words.minutes_or_dash)
    expect tab.texts(css("{card} dd")) == ["{oasis.served}"] + waits
    var bars = List<(Int, Int)>()
    for hour, cars in oasis.longest_lines {
      if cars > 0 { bars.push((hour, cars)) }
    }

    expect read_chart(tab, card) == bars
  }
}

test "the report has each oasis with its chart, and each pair of towns, and fits a phone" {
  set_time_limit(480s)
  (tab, found) = (open_desert(), findings_of(opening.build()))
  tab.click("Try this map")
  read_report(tab)
  expect_cards(tab, ".oases", found.oases)
  expect Set.of(tab.texts(css(".oases svg .cars, .oases svg .hours"))).size == 2
  expect tab.texts(css(".pairs tbody tr")) == found.pairs.map(it => {
    counts = "{it.tally.arrived} {it.tally.no_road} {it.tally.out_of_range} {it.tally.long_lines}"
    "{it.one.title} – {it.other.title} {counts}"
  })

  tab.resize(360, 700)
  wait(500ms)
  expect not ["dialog", ".pairs"].any(part => tab.overflows_horizontally(css(part)))
}

test "a trial that's begun while another is running takes its place" {
  set_time_limit(480s)
  tab = open_desert(has_gpu: false)
  use_tool(tab, "Unplug", [two_palms])
  tab.click("Try this map")
  wait(1s)
  expect 0 < percent_shown(tab) < 100
  tab.click("Your maps")
  tab.click("Put the opening map on trial")
  read_report(tab)
  for pause in [0s, 10s] {
    wait(pause)
    expect tab.texts(css("dialog h2")) == ["The opening map, on trial"]
    expect tab.texts(css(".totals dd"))[2..4] == ["39", "750"]
  }
}
