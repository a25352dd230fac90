import shading { vec2 }
import test_tabs { css, wait }
import ../../fixtures/places { bare_sand, two_palms }
import ../../fixtures/visitor {
  asks_to_start_over, canvas, color_of, expect_plugs, is_asphalt, open_desert, open_quiet_desert,
  pixel_of, point_to, take_a_look,
}

with test_tabs

test "the wheel zooms in on what's under the pointer" {
  set_time_limit(480s)
  tab = open_desert()
  before = tab.bounding_box(css(".jammed")).y
  tab.scroll_by(canvas, 0, -300)
  take_a_look(tab)
  expect tab.bounding_box(css(".jammed")).y > before + 50
  expect color_of(tab, vec2(275, 225)).b > 200  // The salt flat has spread this far.
}

test "on a phone, two fingers zoom the map and draw nothing" {
  set_time_limit(480s)
  tab = open_desert()
  tab.resize(390, 800)
  wait(500ms)
  expect not tab.overflows_horizontally(css("html")) and tab.count(css(".map.far")) == 1
  tab.finger_down(canvas, 170, 195, finger: 1)
  tab.finger_down(canvas, 220, 195, finger: 2)
  tab.finger_move(canvas, 100, 195, finger: 1)
  tab.finger_move(canvas, 290, 195, finger: 2)
  tab.finger_up(finger: 1)
  tab.finger_up(finger: 2)
  wait(500ms)
  expect tab.count(css(".map.far")) == 0

  tab.scroll_by(canvas, 0, 5000)
  tab.scroll_by(canvas, 0, 5000)
  tab.scroll_by(canvas, 0, 5000)
  take_a_look(tab)
  expect List
    .filled_by(8, k => color_of(tab, vec2(F32(150 + k * 8), 175)))
    .all(it => not is_asphalt(it))
}

test "a drag changes nothing that's beyond the canvas's edge" {
  set_time_limit(480s)
  tab = open_desert()
  tab.scroll_by(canvas, 0, -300)
  tab.press("5")

  // The sand here is bare, and the road to Lake Mirage is behind the panel.
  tab.point_at(canvas, 1000, 400)
  tab.pointer_down()
  tab.point_at(canvas, 1330, 400)
  tab.pointer_up()
  wait(500ms)
  expect not asks_to_start_over(tab)
}

test "a drag changes nothing once a key has opened a dialog over it" {
  set_time_limit(480s)
  tab = open_desert()
  tab.press("5")
  point_to(tab, bare_sand)
  tab.pointer_down()
  tab.press("c")
  tab.point_at(css("dialog"), 20, 100)
  tab.pointer_up()
  tab.press("escape")
  wait(500ms)
  expect not asks_to_start_over(tab)
}

test "on a phone, a tap unplugs" {
  set_time_limit(480s)
  tab = open_quiet_desert()
  tab.resize(390, 800)
  wait(500ms)
  tab.tap("Unplug")
  (x, y) = pixel_of(tab, two_palms)
  tab.finger_down(canvas, x, y)
  tab.finger_up()
  wait(500ms)
  expect_plugs(tab, "Two Palms", 3)
}
