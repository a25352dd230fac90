import shading { vec2 }
import test_tabs { BrowserTab, css, wait }
import ../../fixtures/places { bare_sand, halfway }
import ../../fixtures/visitor {
  asks_to_start_over, canvas, click_at, color_of, count_of, expect_plugs, is_asphalt, is_blue,
  is_red, open_desert, open_quiet_desert, point_to, press_times, put_marker_on_two_palms,
  read_report, run_for, take_a_look, use_tool,
}
import ../../world/opening
import ../game/tools { Tool }

with test_tabs

fn press_and_wait(tab: BrowserTab, key: Str) {
  tab.press(key)
  wait(500ms)
}

fn oasis_count(tab: BrowserTab) -> Int { tab.count(css(".sign")) }

fn shows_marker(tab: BrowserTab) -> Bool {
  tab.count(css(".marker")) == 1
    and tab.bounding_box(css(".marker")).overlaps(tab.bounding_box(canvas))
}

// The oases that have Unplug's ring, while the whole map is in view.
fn ringed(tab: BrowserTab) -> List<Text> {
  take_a_look(tab)
  curbs: List<Vec2> = [vec2(11.5, 0), vec2(-11.5, 0), vec2(0, 11.5), vec2(0, -11.5)]
  opening.build().oases
    .filter(it => curbs.count(curb => is_red(color_of(tab, it.site.center + curb))) > 2)
    .map(it => it.name)
}

test "after the mouse has moved, Enter only rings the marker's oasis, and the next unplugs it" {
  set_time_limit(480s)
  tab = open_desert()
  tab.press("7")
  put_marker_on_two_palms(tab)
  point_to(tab, halfway)
  expect ringed(tab) == ["Halfway"]
  press_and_wait(tab, "enter")
  expect ringed(tab) == ["Two Palms"]

  // If the first Enter had taken a plug too, there'd be two.
  press_and_wait(tab, "enter")
  tab.press("t")
  read_report(tab)
  expect ["Two Palms 3 plugs", "Halfway 7 plugs"].all(it => tab.texts(css(".oases header")).has(it))
}

test "with the marker off the screen, a key only brings it back, and the next Enter erases" {
  set_time_limit(480s)
  tab = open_desert()
  tab.press("5")
  put_marker_on_two_palms(tab)
  tab.scroll_by(canvas, 0, -600)
  tab.scroll_by(canvas, 0, -600)
  expect not shows_marker(tab)
  press_and_wait(tab, each("enter", "shift+left"))
  expect shows_marker(tab) and oasis_count(tab) == 9

  if each(true, false) {
    expect not asks_to_start_over(tab)
  } else {
    press_and_wait(tab, "enter")
    expect oasis_count(tab) == 8 and tab.count(css(".sign"), showing: "Two Palms") == 0
  }
}

// The ways to lose sight of the marker, or of its ring.
type Distraction = move_mouse | leave_map | zoom_in | tab_away

test "however the marker is lost, a press of any key that acts only shows it, and the next acts" {
  set_time_limit(960s)
  tab = open_desert()
  put_marker_on_two_palms(tab)
  for distraction in Distraction.all {
    for key in ["enter", "space", "shift+left"] {
      tab.hover(canvas)
      for aiming in ["5", "left", "right"] { tab.press(aiming) }
      match distraction {
        :move_mouse => point_to(tab, halfway)
        :leave_map => tab.hover(css("h1"))
        :zoom_in => for _ in 0..2 { tab.scroll_by(canvas, 0, -600) }
        :tab_away => for move in ["tab", "shift+tab"] { tab.press(move) }
      }

      press_and_wait(tab, key)
      expect shows_marker(tab) and oasis_count(tab) == 9
      press_and_wait(tab, key)
      expect oasis_count(tab) == 8

      // This puts the marker, the camera and the oasis back.
      if key == "shift+left" { tab.press("right") }
      for mending in ["0", "2", "enter"] { tab.press(mending) }
      wait(500ms)
      expect oasis_count(tab) == 9
    }
  }
}

test "a key that's held down is one press, so its repeats don't act once it has shown the marker" {
  set_time_limit(480s)
  tab = open_desert()
  tab.press("5")
  put_marker_on_two_palms(tab)
  for x, key in ["enter", "left"] {
    point_to(tab, halfway + F32(x))
    if key == "left" { tab.key_down("shift") }
    tab.key_down(key)
    for _ in 0..3 { tab.key_repeat(key) }
    tab.key_up(key)
    wait(500ms)
    expect oasis_count(tab) == 9
  }

  // The next press acts, and so do its repeats, which take the eraser from the sand to the road.
  tab.key_up("shift")
  press_times(tab, "down", 4)
  tab.key_down("shift")
  tab.key_down("up")
  for _ in 0..3 { tab.key_repeat("up") }
  wait(500ms)
  expect oasis_count(tab) == 8
}

test "the ring stays on the marker when the map changes size" {
  set_time_limit(480s)
  tab = open_desert()
  tab.press("7")
  put_marker_on_two_palms(tab)
  tab.resize(900, 700)
  wait(500ms)
  for key in ["left", "right"] { tab.press(key) }

  // This makes the window wide again.
  expect ringed(tab) == ["Two Palms"]
}

test "a click puts the marker away, and the next Enter only shows it in the middle of the map" {
  set_time_limit(480s)
  tab = open_desert()
  tab.press("5")
  put_marker_on_two_palms(tab)
  expect shows_marker(tab)
  click_at(tab, bare_sand)
  expect tab.count(css(".marker")) == 0

  press_and_wait(tab, "enter")
  (dot, whole) = (tab.bounding_box(css(".marker")), tab.bounding_box(canvas))
  expect (dot.x + dot.width / 2 - whole.width / 2).abs() < 1
  expect (dot.y + dot.height / 2 - whole.height / 2).abs() < 1
  expect oasis_count(tab) == 9 and not asks_to_start_over(tab)
}

test "keys alone can draw a highway, build an oasis, and zoom in on it" {
  set_time_limit(480s)
  tab = open_desert()

  // The marker starts in the middle of the map, and each arrow moves it 5 km.
  tab.focus(canvas)
  tab.press("2")
  tab.press("space")
  wait(500ms)
  expect tab.count(css(".marker")) == 1 and tab.count(css(".sign")) == 9
  expect not tab.is_visible("An oasis needs a clear spot beside a road.")

  tab.press("1")
  press_times(tab, "up", 8)
  press_times(tab, "shift+left", 10)
  press_times(tab, "right", 5)
  press_times(tab, "up", 3)
  tab.press("2")
  tab.press("enter")
  wait(500ms)
  take_a_look(tab)
  expect is_asphalt(color_of(tab, vec2(250, 136.5))) and is_blue(color_of(tab, vec2(235, 122.5)))
  expect tab.texts(css(".sign")).last() == "Jackrabbit no wait"

  before = tab.bounding_box(css(".jammed")).y
  tab.press("+")
  expect tab.bounding_box(css(".jammed")).y > before + 50

  // The map follows the marker, which never leaves the canvas.
  press_times(tab, "down", 80)
  expect tab.bounding_box(css(".jammed")).y < 700 and tab.bounding_box(css(".marker")).y < 700
}

test "every tool does just the same by keys as by a mouse" {
  set_time_limit(1920s)
  (by_mouse, by_keys) = (open_desert(), open_desert())
  stroke = List.filled_by(10, k => vec2(260, F32(135 + k * 5)))
  by_keys.focus(canvas)
  by_keys.press("down")
  for tool in Tool.all {
    for points in [stroke[..1], stroke[..], stroke[9..]] { use_tool(by_mouse, tool.title, points) }

    by_keys.press("{Int(tool) + 1}")
    by_keys.focus(canvas)
    press_times(by_keys, "up", 9)
    by_keys.press("enter")
    press_times(by_keys, "shift+down", 9)
    by_keys.press("space")

    for tab in [by_mouse, by_keys] { run_for(tab, 1) }
    expect by_keys.texts(css(".sign, .panel")) == by_mouse.texts(css(".sign, .panel"))
  }

  expect count_of(by_keys, "Turned back") > 0 and by_keys.count(css(".sign")) != 9
}

test "keys alone can unplug, and the tool has its hint and its place in the help" {
  set_time_limit(480s)
  tab = open_quiet_desert()
  tab.press("7")
  expect tab.texts(css(".tools [aria-pressed=true]")) == ["Unplug"]
  expect tab.has_text(css(".hint"), "take a plug away")
  for _ in 0..30 {
    if not tab.is_focused(canvas) { tab.press("tab") }
  }

  expect tab.is_focused(canvas)
  put_marker_on_two_palms(tab)
  tab.press("enter")
  wait(500ms)
  expect_plugs(tab, "Two Palms", 3)

  tab.press("?")
  expect tab.texts(css(".shortcuts dt"))[6] == "Unplug"
    and tab.texts(css(".shortcuts dd"))[6] == "7"
}
