import shading { vec2 }
import test_tabs { BrowserTab, css, wait }
import ../../fixtures/places { halfway, sweetwater, two_palms }
import ../../fixtures/visitor {
  are_apart, asks_to_start_over, canvas, color_of, count_of, delete_map, is_blue, is_red,
  open_desert, open_quiet_desert, pixel_of, point_to, put_marker_on_two_palms, read_report,
  save_map, stored_map, take_a_look, use_tool,
}
import ../../rules/battery
import ../../rules/charger { Charger }
import ../../scene/forecourt
import ../../world/blueprint { Blueprint }
import ../../world/oasis { Site }
import ../../world/opening
import ../words

with test_tabs

const last_plug = "An oasis keeps its last plug. Use Erase to remove the whole oasis."
const no_oasis = "There's no oasis there to take a plug from."

fn site_of(name: Str) -> Site {
  opening.build().oases.first_where(it => it.name == name)?.site else panic("there's no such oasis")
}

// The map on screen is the opening map in every way, except that this oasis has this many plugs.
fn expect_plugs(tab: BrowserTab, name: Str, plugs: Int) {
  save_map(tab, "Now")
  saved = blueprint.read(stored_map(tab, "Now") else "") else panic("it reads back")
  delete_map(tab, "Now")

  built = opening.build()
  var oases = built.oases
  for edit it in oases {
    if it.name == name { it.charger = Charger(plugs) }
  }

  expect saved == Blueprint(Network.of(built.roads, built.wind, oases))
}

// Whether the picture has a free bay at each place where an oasis of this many plugs would.
fn has_bays(tab: BrowserTab, site: Site, plugs: Int) -> Bool {
  List.filled_by(plugs, plug => color_of(tab, forecourt.bay(site, plug, plugs).at)).all(is_blue)
}

test "Unplug rings an oasis, and a click takes a plug from the picture, the trial and the map" {
  set_time_limit(480s)
  (tab, site) = (open_quiet_desert(), site_of("Two Palms"))
  curb = site.center + vec2(11.5, 0)
  tab.click("Unplug")
  point_to(tab, two_palms + vec2(25, 0))
  take_a_look(tab)
  expect not is_red(color_of(tab, curb))
  point_to(tab, two_palms + vec2(-6, 4))
  take_a_look(tab)
  expect is_red(color_of(tab, curb)) and has_bays(tab, site, 4)

  use_tool(tab, "Unplug", [two_palms])
  take_a_look(tab)
  expect has_bays(tab, site, 3) and not [2, 4, 5].any(plugs => has_bays(tab, site, plugs))
  expect_plugs(tab, "Two Palms", 3)
  tab.click("Try this map")
  read_report(tab)
  expect tab.texts(css(".totals dd"))[..3] == ["1,518 km", "9", "38"]
  expect tab.texts(css(".oases header")).has("Two Palms 3 plugs")
  tab.click("Close")

  expect asks_to_start_over(tab)
  use_tool(tab, "Charger", [two_palms])
  expect not asks_to_start_over(tab)
}

test "the last plug is refused, and Erase still removes the oasis" {
  set_time_limit(480s)
  tab = open_quiet_desert()
  use_tool(tab, "Unplug", [sweetwater])
  expect not tab.is_visible(last_plug)
  expect_plugs(tab, "Sweetwater", 1)
  use_tool(tab, "Unplug", [sweetwater])
  expect tab.is_visible(last_plug)
  expect_plugs(tab, "Sweetwater", 1)
  use_tool(tab, "Erase", [sweetwater])
  expect tab.count(css(".sign")) == 8 and not tab.texts(css(".sign")).has("Sweetwater no wait")
}

test "Unplug changes nothing on the sand or in a town, and a drag moves the map" {
  set_time_limit(480s)
  tab = open_quiet_desert()
  for at in [vec2(400, 220), vec2(38, 180)] {
    wait(20s)
    expect not tab.is_visible(no_oasis)
    use_tool(tab, "Unplug", [at])
    expect tab.is_visible(no_oasis)
  }

  // The wheel keeps Halfway under the pointer.
  (x, y) = pixel_of(tab, halfway)
  tab.focus(canvas)
  tab.point_at(canvas, x, y)
  tab.scroll_by(canvas, 0, -300)
  wait(500ms)
  sign = css(".sign", showing: "Halfway")
  before = tab.bounding_box(sign)
  tab.pointer_down()
  for step in 1..=4 { tab.point_at(canvas, x + F64(step * 10), y) }
  tab.pointer_up()
  wait(500ms)
  expect (tab.bounding_box(sign).x - before.x - 40).abs() < 1
  expect_plugs(tab, "Halfway", 7)
  expect not asks_to_start_over(tab)
}

test "Halfway goes from eight plugs down to one, and back up to eight and no more" {
  set_time_limit(480s)
  (tab, no_room) = (open_quiet_desert(), "An oasis has room for only eight plugs.")
  for _ in 0..2 { use_tool(tab, "Charger", [halfway]) }
  expect tab.is_visible(no_room)
  expect_plugs(tab, "Halfway", 8)
  for _ in 0..7 { use_tool(tab, "Unplug", [halfway]) }
  expect_plugs(tab, "Halfway", 1)

  wait(20s)
  for _ in 0..7 { use_tool(tab, "Charger", [halfway]) }
  expect not tab.is_visible(no_room)
  use_tool(tab, "Charger", [halfway])
  expect tab.is_visible(no_room)
  expect_plugs(tab, "Halfway", 8)
}

test "at a busy oasis a car goes back in line, and the sign posts the longer wait at once" {
  set_time_limit(480s)
  (tab, sign) = (open_desert(), css(".sign", showing: "Sweetwater"))
  (charging, waiting) = (count_of(tab, "Charging"), count_of(tab, "In line"))
  expect tab.texts(sign) == ["Sweetwater 2 h 05"]
  use_tool(tab, "Unplug", [sweetwater])
  expect count_of(tab, "Charging") == charging - 1 and count_of(tab, "In line") == waiting + 1

  // With one plug, the wait is all that's left to do for everyone who's there.
  guests = opening.holiday_under_way(1).network.oases[8].charger.guests()
  seconds = guests.sum(it => {
    pack = it.car.battery
    it.hookup_left * 6 + battery.seconds_to_charge(pack.capacity, pack.level, it.goal)
  })

  expect tab.texts(sign) == ["Sweetwater {words.duration(seconds)}"] and seconds > 4 * 3600

  tab.click("Normal speed")
  use_tool(tab, "Unplug", [halfway])
  use_tool(tab, "Charger", [sweetwater])
  expect_plugs(tab, "Halfway", 6)
}

test "keys alone can unplug, and the tool has its hint and its place in the help" {
  set_time_limit(480s)
  tab = open_quiet_desert()
  tab.press("7")
  expect tab.texts(css(".tools [aria-pressed=true]")) == ["Unplug"]
  expect tab.has_text(css(".hint"), "take a plug away")
  for _ in 0..30 {
    if not tab.is_focused(canvas) { tab.press("tab") }
  }

  expect tab.is_focused(canvas)
  put_marker_on_two_palms(tab)
  tab.press("enter")
  wait(500ms)
  expect_plugs(tab, "Two Palms", 3)

  tab.press("?")
  expect tab.texts(css(".shortcuts dt"))[6] == "Unplug"
    and tab.texts(css(".shortcuts dd"))[6] == "7"
}

test "the seven tools fill two rows, with room for their names" {
  set_time_limit(480s)
  tab = open_desert()
  for (width, height) in [(1336, 700), (844, 390), (390, 800), (320, 640)] {
    tab.resize(width, height)
    wait(500ms)
    for tool in Tool.all {
      tab.click(tool.title)
      expect not tab.overflows_horizontally(tool.title)
    }

    (whole, boxes) =
      (tab.bounding_box(css(".tools")), Tool.all.map(it => tab.bounding_box(it.title)))
    expect whole.x + whole.width <= F64(width) and whole.y + whole.height <= F64(height)
    for k, box in boxes {
      expect box.width >= 44 and box.height >= 40 and boxes[..k].all(it => are_apart(box, it))
    }

    for (first, last) in [(boxes[0], boxes[2]), (boxes[3], boxes[6])] {
      expect first.y == last.y and (last.x + last.width - first.x - whole.width).abs() < 1
    }
  }
}

test "on a phone, a tap unplugs" {
  set_time_limit(480s)
  tab = open_quiet_desert()
  tab.resize(390, 800)
  wait(500ms)
  tab.tap("Unplug")
  (x, y) = pixel_of(tab, two_palms)
  tab.finger_down(canvas, x, y)
  tab.finger_up()
  wait(500ms)
  expect_plugs(tab, "Two Palms", 3)
}
