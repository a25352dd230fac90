import test_tabs { BrowserTab, becomes_true, css, wait }
import ../../fixtures/places { sweetwater, tamarisk, two_palms }
import ../../fixtures/travelers { findings_of }
import ../../fixtures/visitor {
  choose_beginning, come_back, compare, delete_map, open_desert, open_quiet_desert, press_times,
  read_report, save_map, use_tool,
}
import ../../trial/findings { Visits }
import ../../world/opening
import ../words

with test_tabs

fn percent_at(tab: BrowserTab, target: Str, attribute: Str) -> F64 {
  tab.attribute(target, attribute)?.replace("%", "").to_float() else panic("it's a percentage")
}

// Reads the bars of the card that `card` selects by its chart's marks, as hours and cars.
fn read_chart(tab: BrowserTab, card: Str) -> List<(Int, Int)> {
  top = tab.texts(css("{card} .cars text"))[2].to_float() else panic("a mark is a number")
  expect percent_at(tab, css("{card} .cars text:nth-of-type(3)"), "y") == 0
  expect percent_at(tab, css("{card} .cars text:nth-of-type(1)"), "y") == 100
  saturday = percent_at(tab, css("{card} .hours text", text: "Sat"), "x")
  List.filled_by(tab.count(css("{card} rect")), k => {
    bar = css("{card} rect:nth-of-type({k + 1})")
    (x, y) = (percent_at(tab, bar, "x"), percent_at(tab, bar, "y"))
    expect (y + percent_at(tab, bar, "height") - 100).abs() < 0.01 and y >= 0
    ((x / saturday * 24).round().to_int_clamped(), ((1 - y / 100) * top).round().to_int_clamped())
  })
}

// Each of the cards that `list` selects has the right figures and chart.
fn expect_cards(tab: BrowserTab, list: Str, oases: [Visits]) {
  expect tab.texts(css("{list} h4")) == oases.map(it => it.name)
  expect tab.texts(css("{list} .plugs")) == oases.map(it => it.plugs.with_noun("plug", "plugs"))
  for k, oasis in oases {
    card = "{list} li:nth-of-type({k + 1})"
    waits = [oasis.waits.average, oasis.waits.longest].map(words.minutes_or_dash)
    expect tab.texts(css("{card} dd")) == ["{oasis.served}"] + waits
    var bars = List<(Int, Int)>()
    for hour, cars in oasis.longest_lines {
      if cars > 0 { bars.push((hour, cars)) }
    }

    expect read_chart(tab, card) == bars
  }
}

test "the report has each oasis with its chart, and each pair of towns, and fits a phone" {
  set_time_limit(480s)
  (tab, found) = (open_desert(), findings_of(opening.build()))
  tab.click("Try this map")
  read_report(tab)
  expect_cards(tab, ".oases", found.oases)
  expect Set.of(tab.texts(css(".oases svg .cars, .oases svg .hours"))).size == 2
  expect tab.texts(css(".pairs tbody tr")) == found.pairs.map(it => {
    counts =
      "{it.turnout.arrived} {it.turnout.no_road} {it.turnout.out_of_range} {it.turnout.long_lines}"
    "{it.one.title} – {it.other.title} {counts}"
  })

  tab.resize(360, 700)
  wait(500ms)
  expect not ["dialog", ".pairs"].any(part => tab.overflows_horizontally(css(part)))
}

fn column(tab: BrowserTab, number: Int) -> List<Text> {
  tab.texts(css(".differences tbody tr > :nth-child({number})"))
}

test "against no roads, the opening map gains all who arrive, and nobody goes on both" {
  set_time_limit(480s)
  (tab, went) = (open_desert(), findings_of(opening.build()).everyone)
  choose_beginning(tab, "Start with no roads")
  compare(tab, "The map on screen", "The opening map")
  read_report(tab)
  expect tab.texts(css(".sentences li")) == [
    "{went.arrived} travelers go on the second map who stayed home on the first.",
    "Nobody stays home on the second map who went on the first.",
    "Nobody goes on both, so there are no trips to compare.",
  ]
  expect column(tab, 2) == ["0 km", "0", "0", "0", "1,000", "0", "0", "–", "–", "–", "0"]
  expect column(tab, 3)[..4] == ["1,518 km", "9", "39", "{went.arrived}"]
  expect column(tab, 4)[..5]
    == ["+1,518 km", "+9", "+39", "+{went.arrived}", "−{1000 - went.no_road}"]
  expect column(tab, 4)[7..10] == ["–", "–", "–"] and tab.is_visible("This map has no oases.")
}

test "two reports stand side by side on one scale, and say which map has changed" {
  set_time_limit(480s)
  tab = open_desert()
  var built = opening.build()
  for _ in 0..6 {
    built.add_plug(sweetwater)
    use_tool(tab, "Charger", [sweetwater])
  }

  (first, second) = (findings_of(opening.build()), findings_of(built))
  save_map(tab, "More  plugs")
  compare(tab, "The opening map", "“More  plugs”")
  read_report(tab)
  expect tab.texts(css(".sentences li")) == Comparison(first.fates, second.fates).sentences()
  saved = (first.in_line.average else 0) - (second.in_line.average else 0)
  expect saved > 0 and column(tab, 4)[8] == "−{words.minutes(saved)}"
  expect column(tab, 4)[..3] == ["same", "same", "+6"] and tab.count(css(".changed")) == 0

  (left, right) = (".sides > :nth-child(1) > .oases", ".sides > :nth-child(2) > .oases")
  expect_cards(tab, left, first.oases)
  expect_cards(tab, right, second.oases)
  expect Set.of(tab.texts(css(".oases svg .cars, .oases svg .hours"))).size == 2
  arrived = tab.texts(css(".pairs tbody tr > :nth-child(2)"))
  expect arrived == (first.pairs + second.pairs).map(it => "{it.turnout.arrived}")

  for (width, height) in [(1336, 700), (844, 390), (360, 700)] {
    tab.resize(width, height)
    wait(500ms)
    (one, other) = (tab.bounding_box(css(left)), tab.bounding_box(css(right)))
    expect one.x + one.width <= other.x and other.x + other.width <= F64(width)
    parts = ["dialog", ".differences", ".roomy > :nth-child(2) .pairs"]
    expect not parts.any(part => tab.overflows_horizontally(css(part)))
  }

  tab.click("Close")
  delete_map(tab, "More plugs")
  tab.click("Read the report")
  expect tab.count(css(".changed")) == 1 and tab.has_text(css(".changed"), "has changed")
}

test "a plug that's moved from Two Palms to Tamarisk is saved, and shows in a comparison" {
  set_time_limit(480s)
  tab = open_quiet_desert()
  use_tool(tab, "Unplug", [two_palms])
  use_tool(tab, "Charger", [tamarisk])
  save_map(tab, "Moved")
  come_back(tab)
  compare(tab, "The opening map", "“Moved”")
  read_report(tab)
  expect [2, 3, 4].map(number => column(tab, number)[2]) == ["39", "39", "same"]
  [first, second] = [1, 2].map(
    side => tab.texts(css(".sides > :nth-child({side}) > .oases header"))
  ) else panic("there are two")
  expect first.has("Two Palms 4 plugs") and first.has("Tamarisk 3 plugs")
  expect second.has("Two Palms 3 plugs") and second.has("Tamarisk 4 plugs")
  expect tab.texts(css(".sentences li")) == [
    "13 travelers go on the second map who stayed home on the first.",
    "5 travelers stay home on the second map who went on the first.",
    "For the 745 who go on both, the average trip is 6 minutes quicker on the second map.",
  ]
}

test "keys alone can save a map, compare the opening map with itself, and read the report" {
  set_time_limit(480s)
  tab = open_desert()
  for key in ["m", "t", "c", "enter"] { tab.press(key) }
  wait(1s)
  expect tab.texts(css(".saved b")) == ["tc"] and tab.count(css(".trial")) == 0
  tab.press("escape")

  tab.press("c")
  press_times(tab, "tab", 3)
  expect tab.is_focused("Compare them")
  tab.press("enter")
  tab.focus("Cancel")
  expect becomes_true(60s, () => tab.count(css("progress")) == 0)
  tab.press("enter")
  sentences = tab.texts(css(".sentences li"))
  expect sentences[..2].all(it => it.starts_with("Nobody"))
  expect sentences[2].contains("no quicker or slower") and column(tab, 4).all(it => it == "same")
}
