import shading { vec2 }
import test_tabs { BrowserTab, css, wait }
import ../../fixtures/places { halfway, sweetwater, two_palms }
import ../../fixtures/visitor {
  asks_to_start_over, canvas, color_of, count_of, expect_plugs, is_asphalt, is_blue, is_red,
  open_desert, open_quiet_desert, pixel_of, point_to, read_report, run_for, take_a_look, use_tool,
}
import ../../scene/fleet { Fleet }
import ../../scene/forecourt
import ../../world/oasis { Site }
import ../../world/opening

with test_tabs

// ## Highway, Charger and Erase

test "a highway and an oasis appear where they're put, and go when they're erased" {
  set_time_limit(480s)
  (tab, pond) = (open_desert(), vec2(120, 323.5))
  use_tool(tab, "Charger", [pond])
  expect tab.is_visible("An oasis needs a clear spot beside a road.")

  use_tool(tab, "Highway", [vec2(90, 310), vec2(130, 310), vec2(170, 310)])
  use_tool(tab, "Charger", [pond])
  take_a_look(tab)
  expect is_asphalt(color_of(tab, vec2(150, 311.5))) and is_blue(color_of(tab, pond + vec2(0, 1)))
  expect is_blue(color_of(tab, pond + vec2(11.5, 0)))  // This is the cursor.
  expect tab.texts(css(".sign")).last() == "Jackrabbit no wait"

  use_tool(tab, "Erase", [vec2(110, 310), vec2(165, 310)])
  take_a_look(tab)
  roadbed = color_of(tab, vec2(145, 311))
  expect not is_asphalt(roadbed) and roadbed.r < color_of(tab, vec2(145, 316)).r - 10
  expect not is_blue(color_of(tab, pond + vec2(0, 1))) and tab.count(css(".sign")) == 9
}

test "drivers turn back when Lucky Palms is cut off" {
  set_time_limit(480s)
  tab = open_desert()
  use_tool(tab, "Erase", [vec2(450, 100), vec2(450, 150), vec2(510, 150)])
  expect count_of(tab, "Turned back") == 0
  run_for(tab, 6)
  expect count_of(tab, "Turned back") > 10 and count_of(tab, "Stranded") == 0
}

// ## Wind and Calm

test "a painted headwind shows, strands the cars that didn't expect it, and can be calmed" {
  set_time_limit(480s)
  (tab, stroke) = (open_desert(), [vec2(470, 115), vec2(250, 185)])
  sand = vec2(410, 145)
  use_tool(tab, "Wind", stroke)
  run_for(tab, 1)
  take_a_look(tab)
  across = List.filled_by(40, k => color_of(tab, sand + vec2(0, F32(k) * -0.25)))
  expect across.all(color => color.b > 165) and across.any(color => color.g > 215)

  var desert = opening.holiday_under_way(1), fleet = Fleet()
  desert.paint_wind(stroke[0], stroke[1])
  desert.run(600)
  fleet.follow(desert, 100)
  expect count_of(tab, "Stranded") == desert.traffic.stranded > 3
  stuck = fleet.figures().first_where(it => it.doing == :stranded) else panic("someone is stuck")
  expect is_red(color_of(tab, stuck.pose.at + vec2(0, 4.2)))

  use_tool(tab, "Calm", stroke)
  take_a_look(tab)
  expect color_of(tab, sand).b < 165
}

// ## Unplug

const last_plug = "An oasis keeps its last plug. Use Erase to remove the whole oasis."
const no_oasis = "There's no oasis there to take a plug from."

fn site_of(name: Str) -> Site {
  opening.build().oases.first_where(it => it.name == name)?.site else panic("there's no such oasis")
}

// Whether the picture has a free bay at each place where an oasis of this many plugs would.
fn has_bays(tab: BrowserTab, site: Site, plugs: Int) -> Bool {
  List.filled_by(plugs, plug => color_of(tab, forecourt.bay(site, plug, plugs).at)).all(is_blue)
}

test "Unplug rings an oasis, and a click takes a plug from the picture, the trial and the map" {
  set_time_limit(480s)
  (tab, site) = (open_quiet_desert(), site_of("Two Palms"))
  curb = site.center + vec2(11.5, 0)
  tab.click("Unplug")
  point_to(tab, two_palms + vec2(25, 0))
  take_a_look(tab)
  expect not is_red(color_of(tab, curb))
  point_to(tab, two_palms + vec2(-6, 4))
  take_a_look(tab)
  expect is_red(color_of(tab, curb)) and has_bays(tab, site, 4)

  use_tool(tab, "Unplug", [two_palms])
  take_a_look(tab)
  expect has_bays(tab, site, 3) and not [2, 4, 5].any(plugs => has_bays(tab, site, plugs))
  expect_plugs(tab, "Two Palms", 3)
  tab.click("Try this map")
  read_report(tab)
  expect tab.texts(css(".totals dd"))[..3] == ["1,518 km", "9", "38"]
  expect tab.texts(css(".oases header")).has("Two Palms 3 plugs")
  tab.click("Close")

  expect asks_to_start_over(tab)
  use_tool(tab, "Charger", [two_palms])
  expect not asks_to_start_over(tab)
}

test "the last plug is refused, and Erase still removes the oasis" {
  set_time_limit(480s)
  tab = open_quiet_desert()
  use_tool(tab, "Unplug", [sweetwater])
  expect not tab.is_visible(last_plug)
  expect_plugs(tab, "Sweetwater", 1)
  use_tool(tab, "Unplug", [sweetwater])
  expect tab.is_visible(last_plug)
  expect_plugs(tab, "Sweetwater", 1)
  use_tool(tab, "Erase", [sweetwater])
  expect tab.count(css(".sign")) == 8 and not tab.texts(css(".sign")).has("Sweetwater no wait")
}

test "Unplug changes nothing on the sand or in a town, and a drag moves the map" {
  set_time_limit(480s)
  tab = open_quiet_desert()
  for at in [vec2(400, 220), vec2(38, 180)] {
    wait(20s)
    expect not tab.is_visible(no_oasis)
    use_tool(tab, "Unplug", [at])
    expect tab.is_visible(no_oasis)
  }

  // The wheel keeps Halfway under the pointer.
  (x, y) = pixel_of(tab, halfway)
  tab.focus(canvas)
  tab.point_at(canvas, x, y)
  tab.scroll_by(canvas, 0, -300)
  wait(500ms)
  sign = css(".sign", showing: "Halfway")
  before = tab.bounding_box(sign)
  tab.pointer_down()
  for step in 1..=4 { tab.point_at(canvas, x + F64(step * 10), y) }
  tab.pointer_up()
  wait(500ms)
  expect (tab.bounding_box(sign).x - before.x - 40).abs() < 1
  expect_plugs(tab, "Halfway", 7)
  expect not asks_to_start_over(tab)
}

test "Halfway goes from eight plugs down to one, and back up to eight and no more" {
  set_time_limit(480s)
  (tab, no_room) = (open_quiet_desert(), "An oasis has room for only eight plugs.")
  for _ in 0..2 { use_tool(tab, "Charger", [halfway]) }
  expect tab.is_visible(no_room)
  expect_plugs(tab, "Halfway", 8)
  for _ in 0..7 { use_tool(tab, "Unplug", [halfway]) }
  expect_plugs(tab, "Halfway", 1)

  wait(20s)
  for _ in 0..7 { use_tool(tab, "Charger", [halfway]) }
  expect not tab.is_visible(no_room)
  use_tool(tab, "Charger", [halfway])
  expect tab.is_visible(no_room)
  expect_plugs(tab, "Halfway", 8)
}
