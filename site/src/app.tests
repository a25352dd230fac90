import shading { vec2 }
import test_tabs { BrowserTab, css, wait }
import ./fixtures/places { last_chance, tamarisk }
import ./fixtures/visitor {
  color_of, first_figures, is_asphalt, is_blue, is_green, is_red, is_spotlit, numbers_in,
  open_desert, roof_of, run_for, take_a_look, use_tool,
}
import ./land/terrain
import ./page/panel/story
import ./scene/fleet { Fleet }
import ./scene/forecourt
import ./scene/ghosts
import ./scene/scenery
import ./world/opening

with test_tabs

test "the first picture has the land, the roads, the oases and the cars where they should be" {
  set_time_limit(480s)
  tab = open_desert()
  take_a_look(tab)
  sand = color_of(tab, vec2(420, 170))
  expect sand.r > 200 and sand.r > sand.g > sand.b
  expect color_of(tab, vec2(132, 262)).g < sand.g - 40  // This is red rock.
  expect color_of(tab, vec2(268, 206)).b > sand.b + 40  // This is salt.
  highways = opening.build().roads
  expect is_asphalt(color_of(tab, highways.at(highways.nearest(vec2(485, 160), 10) else 0)))

  in_town = scenery.lay_out(opening.build()).filter(it => (it.pose.at - last_chance).length() < 20)
  expect in_town.any(it => it.kind == :pool and is_blue(color_of(tab, it.pose.at)))
  expect in_town.any(it => it.kind == :palm and color_of(tab, it.pose.at).r < 70)
  expect in_town.count(it => it.kind == :house and color_of(tab, it.pose.at).g < 110) > 3

  for oasis in opening.holiday_under_way(1).network.oases {
    expect is_blue(color_of(tab, oasis.site.center + oasis.site.away))
    plugs = oasis.charger.plugs
    if plugs.find_last_where(plug => plug is none) is some(free) {
      expect is_blue(color_of(tab, forecourt.bay(oasis.site, free, plugs.size).at))
    }
  }

  drained = first_figures().filter(it => it.doing == :waiting and it.charge < 0.16)
  expect drained.size > 5 and drained.all(it => is_red(color_of(tab, roof_of(it))))

  // One car may be passing another, and so hide it.
  fresh = first_figures().filter(it => it.doing == :driving and it.charge > 0.7)
  expect fresh.count(it => is_green(color_of(tab, roof_of(it)))) * 3 > fresh.size * 2 > 0
}

test "in the afternoon, the western side of a range is brighter than its eastern side" {
  set_time_limit(480s)
  tab = open_desert()
  take_a_look(tab)
  across = List.filled_by(40, k => vec2(F32(125 + k * 3), 115))
  facing_west = across.filter(at => terrain.rock(at + vec2(1, 0)) > terrain.rock(at) + 35)
  facing_east = across.filter(at => terrain.rock(at + vec2(1, 0)) < terrain.rock(at) - 35)
  west = facing_west.sum(at => color_of(tab, at).r) / facing_west.size
  east = facing_east.sum(at => color_of(tab, at).r) / facing_east.size
  expect west > east + 20
}

test "at night the sand is dark, and the towns, oases and headlights shine" {
  set_time_limit(480s)
  tab = open_desert()
  run_for(tab, 9)
  take_a_look(tab)
  expect tab.texts(css("time")) == ["Saturday 0:00"]
  sand = color_of(tab, vec2(420, 170))
  expect sand.r < 80 and sand.b > sand.r
  houses = scenery.lay_out(opening.build()).filter(it => it.kind == :house)
  expect houses[..20].count(it => color_of(tab, it.pose.at).r > sand.r + 60) > 15
  expect color_of(tab, vec2(112, 102)).g > sand.g + 30

  var desert = opening.holiday_under_way(1)
  desert.run(9 * 600)
  ahead = desert.traffic.legs
    .filter_map(leg => leg.whereabouts())
    .map(((at, heading)) => at + heading * 6)
  expect ahead[..20].count(at => color_of(tab, at).r > 75) >= 18
}

test "the trips that nobody dared are drawn and listed, until a road mends them" {
  set_time_limit(480s)
  (tab, desert) = (open_desert(), opening.holiday_under_way(1))
  take_a_look(tab)
  worst = desert.regrets.gaps().first_where(it => it.reason == :no_road) else panic("there's one")
  expect tab.texts(css("li.no_road"))[0]
    == "Last Chance – {worst.other.title} no road {worst.count}"

  // In the open desert, only a ghost or its arc is bluer than it's green.
  floating =
    desert.regrets.recent.map(it => ghosts.ghost_of(it, desert.now)).filter(it => it.opacity > 0.9)
  dots = ghosts.dots(desert.regrets, desert.now).filter(it => it.opacity > 0.8)
  for places in [floating.map(it => it.pose.at + it.pose.heading * 0.8), dots.map(it => it.at)] {
    colors = List.filled_by(12, k => color_of(tab, places[k * places.size / 12]))
    expect colors.count(color => color.b > color.g + 10) >= 10
  }

  use_tool(tab, "Highway", [last_chance, vec2(38, 180)])
  run_for(tab, 5)
  expect tab.count(css("li.no_road")) == 0
}

test "a click on a car shows its story, and picks out its way" {
  set_time_limit(480s)
  (tab, desert) = (open_desert(), opening.holiday_under_way(1))
  oasis = desert.network.oases.last() else panic("there are oases")
  told = story.tell(desert, oasis.charger.line[2].car.id) else panic("it's in line")
  spot = forecourt.place_in_line(oasis.site, 2).at
  use_tool(tab, "Look", [spot])
  take_a_look(tab)
  expect told.status.ends_with("number 3 in line at Sweetwater")
  expect tab.texts(css(".story h2")) == [told.title]
  expect tab.texts(css(".story p")).first() == "{told.status} {told.percent}%"
  expect tab.texts(css(".story li")) == told.stops.map(stop => stop.text)
  expect tab.texts(css(".account")) == [told.account]
  expect tab.attribute(css("polyline.lived"), "points")?.words().list().size == told.lived.size
  expect is_spotlit(color_of(tab, spot + vec2(0, 5)))

  path = oasis.charger.line[2].car.trip.stages_left()[0].route.path
  figures = first_figures()
  in_the_clear = path[4..20]
    .map(node => desert.network.roads.at(node))
    .filter(at => figures.all(car => (car.pose.at - at).length() > 5))
  expect in_the_clear.size > 3 and in_the_clear.all(at => is_spotlit(color_of(tab, at)))

  tab.click("Stop following")
  take_a_look(tab)
  expect not is_spotlit(color_of(tab, spot + vec2(0, 5)))
  tab.click("Follow a driver, or click any car")
  wait(500ms)
  expect tab.count(css(".story li")) >= 2
}

test "the chart on a card is marked in percent and in hours" {
  set_time_limit(480s)
  tab = open_desert()
  tab.click("Follow a driver, or click any car")
  wait(500ms)
  marks = tab.texts(css(".story figure text"))
  expect ["0%", "50%", "100%", "0 h", "2 h"].all(mark => marks.has(mark))
}

// Where each mark of one scale is drawn, and the number that it shows.
fn marks_of(tab: BrowserTab, scale: Str, attribute: Str) -> List<(F64, F64)> {
  labels = tab.texts(css("g.{scale} text"))
  expect 2 <= labels.size <= 9
  List.filled_by(
    labels.size,
    k => (
      numbers_in(tab, css("g.{scale} text:nth-of-type({k + 1})"), attribute)[0],
      labels[k].replace("%", "").replace(" h", "").to_float() else panic("a mark is a number"),
    ),
  )
}

// Reads a coordinate by the two marks that it lies between.
fn read_off(marks: [(F64, F64)], at: F64) -> F64 {
  for k in 1..marks.size {
    share = (at - marks[k - 1].0) / (marks[k].0 - marks[k - 1].0)
    if 0 <= share <= 1 {
      return marks[k - 1].1 + share * (marks[k].1 - marks[k - 1].1)
    }
  }

  panic("it's off the scale")
}

test "read by its marks, any car's chart gives the true times and charges" {
  set_time_limit(480s)
  (tab, desert) = (open_desert(), opening.holiday_under_way(1))
  var fleet = Fleet()
  fleet.follow(desert, 100)
  by_length = desert.traffic.legs.map(leg => leg.car).sorted_by(car => car.trip.plan.seconds)
  for k in 0..=5 {
    car = by_length[k * (by_length.size - 1) / 5]
    at = fleet.figure_of(car.id)?.pose.at else panic("it's shown")
    use_tool(tab, "Look", [at])
    told = story.tell(desert, fleet.nearest(at, 1) else car.id) else panic("it's on its way")
    (hours, percents) = (marks_of(tab, "hours", "x"), marks_of(tab, "percents", "y"))
    for (line, points) in [("planned", told.planned), ("lived", told.lived)] {
      drawn = numbers_in(tab, css("polyline.{line}"), "points")
      expect drawn.size == points.size * 2
      for n, point in points {
        expect (read_off(hours, drawn[n * 2]) * 3600 - F64(point.seconds)).abs() < 30
        expect (read_off(percents, drawn[n * 2 + 1]) - F64(point.percent)).abs() < 0.5
      }
    }
  }
}

test "the card of a driver who pulls in early says why" {
  set_time_limit(480s)
  tab = open_desert()
  var desert = opening.holiday_under_way(1), fleet = Fleet()
  fleet.follow(desert, 100)
  desert.erase(tamarisk, tamarisk)
  desert.run(600)
  changed = desert.traffic.legs.first_where(
    leg => leg.car.trip.trouble is not none and fleet.figure_of(leg.car.id) is not none
  ) else panic("someone was making for Tamarisk")
  told = story.tell(desert, changed.car.id) else panic("it's on its way")

  use_tool(tab, "Look", [fleet.figure_of(changed.car.id)?.pose.at else panic("it's shown")])
  expect tab.texts(css(".story h2")) == [told.title] and tab.count(css(".change")) == 0
  use_tool(tab, "Erase", [tamarisk])
  run_for(tab, 1)
  expect told.change is some(why) and tab.texts(css(".change")) == [why]
  expect tab.texts(css(".story li")) == told.stops.map(stop => stop.text)
}
