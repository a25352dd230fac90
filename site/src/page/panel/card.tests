import shading { vec2 }
import test_tabs { BrowserTab, css, wait }
import ../../fixtures/places { bare_sand, halfway, tamarisk }
import ../../fixtures/visitor {
  asks_to_start_over, click_at, color_of, count_of, first_figures, is_in_view, is_spotlit,
  numbers_in, open_desert, run_for, take_a_look, use_tool,
}
import ../../scene/fleet { Fleet }
import ../../scene/forecourt
import ../../world/opening

with test_tabs

const follow = "Follow a driver, or click any car"
const panel = css(".panel")

// ## What it says

test "a click on a car shows its story, and picks out its way" {
  set_time_limit(480s)
  (tab, desert) = (open_desert(), opening.holiday_under_way(1))
  oasis = desert.network.oases.last() else panic("there are oases")
  told = story.tell(desert, oasis.charger.line[2].car.id) else panic("it's in line")
  spot = forecourt.place_in_line(oasis.site, 2).at
  use_tool(tab, "Look", [spot])
  take_a_look(tab)
  expect told.status.ends_with("number 3 in line at Sweetwater")
  expect tab.texts(css(".story h2")) == [told.title]
  expect tab.texts(css(".story p")).first() == "{told.status} {told.percent}%"
  expect tab.texts(css(".story li")) == told.stops.map(stop => stop.text)
  expect tab.texts(css(".account")) == [told.account]
  expect tab.attribute(css("polyline.lived"), "points")?.words().list().size == told.lived.size
  expect is_spotlit(color_of(tab, spot + vec2(0, 5)))

  path = oasis.charger.line[2].car.trip.stages_left()[0].route.path
  figures = first_figures()
  in_the_clear = path[4..20]
    .map(node => desert.network.roads.at(node))
    .filter(at => figures.all(car => (car.pose.at - at).length() > 5))
  expect in_the_clear.size > 3 and in_the_clear.all(at => is_spotlit(color_of(tab, at)))

  tab.click("Stop following")
  take_a_look(tab)
  expect not is_spotlit(color_of(tab, spot + vec2(0, 5)))
  tab.click("Follow a driver, or click any car")
  wait(500ms)
  expect tab.count(css(".story li")) >= 2
}

test "the card of a driver who pulls in early says why" {
  set_time_limit(480s)
  tab = open_desert()
  var desert = opening.holiday_under_way(1), fleet = Fleet()
  fleet.follow(desert, 100)
  desert.erase(tamarisk, tamarisk)
  desert.run(600)
  changed = desert.traffic.legs.first_where(
    leg => leg.car.trip.trouble is not none and fleet.figure_of(leg.car.id) is not none
  ) else panic("someone was making for Tamarisk")
  told = story.tell(desert, changed.car.id) else panic("it's on its way")

  use_tool(tab, "Look", [fleet.figure_of(changed.car.id)?.pose.at else panic("it's shown")])
  expect tab.texts(css(".story h2")) == [told.title] and tab.count(css(".change")) == 0
  use_tool(tab, "Erase", [tamarisk])
  run_for(tab, 1)
  expect told.change is some(why) and tab.texts(css(".change")) == [why]
  expect tab.texts(css(".story li")) == told.stops.map(stop => stop.text)
}

test "F follows a driver with stops to make, and a click on the sand lets them go" {
  set_time_limit(480s)
  tab = open_desert(has_gpu: false)
  tab.press("f")
  wait(500ms)
  expect tab.texts(css(".story h2")) == ["Santa Brisa → Lucky Palms"]
  expect tab.texts(css(".doing")) == ["A hatchback, driving to Salt Gate 92%"]
  use_tool(tab, "Look", [bare_sand])
  expect tab.count(css(".story")) == 0 and not asks_to_start_over(tab)
}

test "the card of a driver whose oasis is erased under them stays until they're towed away" {
  set_time_limit(480s)
  tab = open_desert()
  use_tool(tab, "Look", [vec2(295, 329.5)])
  expect tab.texts(css(".doing")) == ["A camper, charging at Sweetwater 67%"]

  // This is on the road that Sweetwater stands by.
  use_tool(tab, "Erase", [vec2(290, 309)])
  expect tab.count(css(".sign")) == 8 and count_of(tab, "Stranded") == 13
  expect tab.texts(css(".doing")) == ["A camper, waiting for a tow 67%"]
  expect tab.texts(css(".story li"))[2] == "a lost oasis: 13 → 70%, no wait posted"
  run_for(tab, 1)
  expect tab.count(css(".story")) == 0
}

// ## Its chart

test "the chart on a card is marked in percent and in hours" {
  set_time_limit(480s)
  tab = open_desert()
  tab.click("Follow a driver, or click any car")
  wait(500ms)
  marks = tab.texts(css(".story figure text"))
  expect ["0%", "50%", "100%", "0 h", "2 h"].all(mark => marks.has(mark))
}

// Where each mark of one scale is drawn, and the number that it shows.
fn marks_of(tab: BrowserTab, scale: Str, attribute: Str) -> List<(F64, F64)> {
  labels = tab.texts(css("g.{scale} text"))
  expect 2 <= labels.size <= 9
  List.filled_by(
    labels.size,
    k => (
      numbers_in(tab, css("g.{scale} text:nth-of-type({k + 1})"), attribute)[0],
      labels[k].replace("%", "").replace(" h", "").to_float() else panic("a mark is a number"),
    ),
  )
}

// Reads a coordinate by the two marks that it lies between.
fn read_off(marks: [(F64, F64)], at: F64) -> F64 {
  for k in 1..marks.size {
    share = (at - marks[k - 1].0) / (marks[k].0 - marks[k - 1].0)
    if 0 <= share <= 1 {
      return marks[k - 1].1 + share * (marks[k].1 - marks[k - 1].1)
    }
  }

  panic("it's off the scale")
}

test "read by its marks, any car's chart gives the true times and charges" {
  set_time_limit(480s)
  (tab, desert) = (open_desert(), opening.holiday_under_way(1))
  var fleet = Fleet()
  fleet.follow(desert, 100)
  by_length = desert.traffic.legs.map(leg => leg.car).sorted_by(car => car.trip.plan.seconds)
  for k in 0..=5 {
    car = by_length[k * (by_length.size - 1) / 5]
    at = fleet.figure_of(car.id)?.pose.at else panic("it's shown")
    use_tool(tab, "Look", [at])
    told = story.tell(desert, fleet.nearest(at, 1) else car.id) else panic("it's on its way")
    (hours, percents) = (marks_of(tab, "hours", "x"), marks_of(tab, "percents", "y"))
    for (line, points) in [("planned", told.planned), ("lived", told.lived)] {
      drawn = numbers_in(tab, css("polyline.{line}"), "points")
      expect drawn.size == points.size * 2
      for n, point in points {
        expect (read_off(hours, drawn[n * 2]) * 3600 - F64(point.seconds)).abs() < 30
        expect (read_off(percents, drawn[n * 2 + 1]) - F64(point.percent)).abs() < 0.5
      }
    }
  }
}

// ## Coming into view

fn shows_heading(tab: BrowserTab) -> Bool { is_in_view(tab, css(".story h2"), panel) }

test "Follow a driver brings the card's heading into view, and then the panel stays where it's put" {
  set_time_limit(480s)
  tab = open_desert(has_gpu: false)
  for (width, height) in [(1336, 700), (390, 844), (844, 390), (390, 664)] {
    tab.resize(width, height)
    tab.click(follow)
    wait(500ms)
    expect shows_heading(tab)

    // On a phone that's upright the card is first in the panel, and elsewhere it's near the end.
    tab.scroll_by(panel, 0, if width < height { 2000 } else { -2000 })
    was_shown = shows_heading(tab)
    expect width == 1336 or not was_shown
    tab.press("p")
    wait(10s)
    tab.press("p")
    expect shows_heading(tab) == was_shown

    tab.click("Stop following")
    wait(500ms)
  }
}

test "however a driver is chosen, even again, the card's heading comes into view from anywhere" {
  set_time_limit(960s)
  tab = open_desert(has_gpu: false)
  cars = first_figures().filter(it => it.doing == :waiting and it.pose.at.y > 150)
  for (width, height) in [(1336, 700), (844, 390), (568, 320), (390, 844), (375, 553)] {
    tab.resize(width, height)
    wait(500ms)
    for scroll in [-2000.0, 2000.0] {
      // Without a car, it's the key that chooses.
      for car in [none, none, some(cars[0]), some(cars[0]), some(cars[cars.size - 1])] {
        tab.scroll_by(panel, 0, scroll)
        if car is some(figure) {
          click_at(tab, figure.pose.at)
        } else {
          tab.press("f")
          wait(500ms)
        }

        expect shows_heading(tab)
      }

      tab.click("Stop following")
      wait(500ms)
    }
  }
}

test "building doesn't bring the card back into view" {
  set_time_limit(480s)
  tab = open_desert(has_gpu: false)
  tab.resize(844, 390)
  tab.press("f")
  wait(500ms)
  tab.scroll_by(panel, 0, -2000)
  use_tool(tab, "Charger", [halfway])
  use_tool(tab, "Highway", [vec2(90, 310), vec2(130, 310)])
  expect not shows_heading(tab)
}
