// Helpers for the page's tests, which use the desert and look at it as a visitor would.
import shading { Vec2, vec2 }
import test_tabs { BoundingBox, BrowserTab, TestColor, becomes_true, css, open_blank_tab, wait }
import ./fixtures/places { headwind, jackrabbit, south_erasures, south_highway }
import ./page/camera { Camera }
import ./scene/cars
import ./scene/fleet { Fleet }
import ./world/opening

pub const canvas = css("canvas")

// The desert is paused before its first tick. Drawing in software is slow, so it's left off except
// for `take_a_look`. With no GPU it's far quicker to load, but has no picture, signs or marker.
pub fn open_desert(has_gpu: Bool = true) -> BrowserTab {
  tab = open_blank_tab()
  if has_gpu { tab.add_gpu() }
  tab.resize(1336, 700)
  tab.set_frame_rate(4)
  if has_gpu { tab.set_gpu_drawing(false) }
  tab.visit("/")
  tab.click("Pause")
  wait(1s)
  tab
}

// The ground is drawn only when the camera or the window has changed, so this nudges the window.
pub fn take_a_look(tab: BrowserTab) {
  tab.resize(1336, 699)
  wait(250ms)
  tab.set_gpu_drawing(true)
  tab.resize(1336, 700)
  wait(250ms)
  tab.set_gpu_drawing(false)
}

pub fn run_for(tab: BrowserTab, hours: Int) {
  tab.click("Fast")
  wait(2500ms * hours)
  tab.click("Pause")
  wait(1s)
}

pub fn count_of(tab: BrowserTab, label: Str) -> Int {
  index = tab.texts(css(".tally dt")).find(label) else panic("there's no such count")
  tab.texts(css(".tally dd"))[index].to_int() else panic("a count is a number")
}

// Where a place is on the canvas, while the whole map is in view.
pub fn pixel_of(tab: BrowserTab, at: Vec2) -> (F64, F64) {
  box = tab.bounding_box(canvas)
  pixel = Camera { window: vec2(F32(box.width), F32(box.height)) }.to_window(at)
  (F64(pixel.x), F64(pixel.y))
}

pub fn color_of(tab: BrowserTab, at: Vec2) -> TestColor {
  (x, y) = pixel_of(tab, at)
  tab.color_at(canvas, x, y)
}

pub fn is_asphalt(color: TestColor) -> Bool { max(color.r, max(color.g, color.b)) < 130 }

pub fn is_red(color: TestColor) -> Bool { color.r > 200 and color.g < 110 and color.b < 110 }

pub fn is_green(color: TestColor) -> Bool { color.g > 190 and color.r < 130 and color.b < 170 }

pub fn is_blue(color: TestColor) -> Bool { color.b > color.r + 50 and color.b > color.g }

// The first picture is the same on every visit, so a test can work out what's in it.
pub fn first_figures() -> List<cars.Figure> {
  var fleet = Fleet()
  fleet.follow(opening.holiday_under_way(1), 100)
  fleet.figures()
}

pub fn roof_of(figure: cars.Figure) -> Vec2 {
  figure.pose.at + figure.pose.heading * ((figure.roof.x + figure.roof.y) / 2)
}

pub fn point_to(tab: BrowserTab, at: Vec2) {
  (x, y) = pixel_of(tab, at)
  tab.point_at(canvas, x, y)
}

// With one point, this is a click.
pub fn use_tool(tab: BrowserTab, tool: Str, points: [Vec2]) {
  make_stroke(tab, tool, points)
  wait(500ms)
}

// No time passes, so two tabs can do this in the same tick.
pub fn make_stroke(tab: BrowserTab, tool: Str, points: [Vec2]) {
  tab.click(tool)
  point_to(tab, points[0])
  tab.pointer_down()
  for point in points[1..] { point_to(tab, point) }
  tab.pointer_up()
}

pub fn is_spotlit(color: TestColor) -> Bool { color.r < 150 and color.g > 180 and color.b > 200 }

pub fn press_times(tab: BrowserTab, key: Str, times: Int) {
  for _ in 0..times { tab.press(key) }
}

pub fn are_apart(one: BoundingBox, other: BoundingBox) -> Bool {
  one.x + one.width <= other.x
    or other.x + other.width <= one.x
    or one.y + one.height <= other.y
    or other.y + other.height <= one.y
}

// The coordinates of a drawn line.
pub fn numbers_in(tab: BrowserTab, target: Str, attribute: Str) -> List<F64> {
  text = tab.attribute(target, attribute) else panic("there's no such attribute")
  text.replace(",", " ").words().list().filter_map(word => word.to_float())
}

pub fn saved_names(tab: BrowserTab) -> List<Text> { tab.texts(css(".saved b")) }

// "Your maps" has to be open.
pub fn save_as(tab: BrowserTab, name: Str) {
  tab.type("Save the map on screen as", name)
  tab.click("Save")
  wait(1s)
}

pub fn stored_map(tab: BrowserTab, name: Str) -> Text? { tab.stored_file("maps/{name}")?.text() }

pub fn come_back(tab: BrowserTab) {
  tab.reload()
  tab.click("Pause")
  wait(1s)
}

pub fn open_saved(tab: BrowserTab, name: Str) {
  tab.click("Your maps")
  tab.click("Open {name}")
  wait(1s)
}

// The opening map, saved and opened again, and so paused at Friday 7:00 with no cars.
pub fn open_quiet_desert() -> BrowserTab {
  tab = open_desert()
  tab.click("Your maps")
  save_as(tab, "Opening")
  tab.click("Open Opening")
  wait(1s)
  expect tab.texts(css("time")) == ["Friday 7:00"] and count_of(tab, "Driving") == 0
  tab
}

// Whether "Start over" asks first. If it doesn't, it starts over.
pub fn asks_to_start_over(tab: BrowserTab) -> Bool {
  tab.click("How it works")
  tab.click("Start over")
  wait(1s)
  if tab.count(css("dialog")) == 0 { return false }
  tab.click("Keep my map")
  tab.click("Back to the desert")
  true
}

pub fn build_south_road(tab: BrowserTab) {
  use_tool(tab, "Highway", south_highway)
  use_tool(tab, "Charger", [jackrabbit])
  use_tool(tab, "Wind", headwind)
  for at in south_erasures { use_tool(tab, "Erase", [at]) }
}

// Waits for the trial that's running, and opens its report.
pub fn read_report(tab: BrowserTab) {
  expect becomes_true(60s, () => tab.count(css("progress")) == 0)
  tab.click("Read the report")
}

// The map on screen as a trial counts it: its roads, oases and plugs, and then who arrived and who
// stayed home for want of a road.
pub fn trial_totals(tab: BrowserTab) -> List<Text> {
  tab.click("Try this map")
  read_report(tab)
  totals = tab.texts(css(".totals dd"))
  tab.click("Close")
  totals[..5]
}

// Whether all of the target is inside the window, and inside a box that scrolls.
pub fn is_in_view(tab: BrowserTab, target: Str, scroller: Str) -> Bool {
  box = tab.bounding_box(target)
  [css("html"), scroller]
    .map(it => tab.bounding_box(it))
    .all(frame => frame.y - 1 < box.y and box.y + box.height < frame.y + frame.height + 1)
}
