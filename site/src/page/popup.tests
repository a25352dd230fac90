import shading { vec2 }
import test_tabs { BrowserTab, css, wait }
import ../visitor { asks_to_start_over, open_desert, point_to, save_as, trial_totals }

with test_tabs

// In the window's pixels.
fn middle_of(tab: BrowserTab, target: Str) -> (F64, F64) {
  box = tab.bounding_box(target)
  (box.x + box.width / 2, box.y + box.height / 2)
}

// Clicks or taps whatever is at a place in the window.
fn press_at(tab: BrowserTab, spot: (F64, F64), is_finger: Bool = false) {
  front = css(["main", "dialog", "dialog.confirm"][tab.count(css("dialog"))])
  corner = tab.bounding_box(front)
  (x, y) = (spot.0 - corner.x, spot.1 - corner.y)
  if is_finger {
    tab.finger_down(front, x, y)
    tab.finger_up()
  } else {
    tab.point_at(front, x, y)
    tab.pointer_down()
    tab.pointer_up()
  }
}

fn press_twice(tab: BrowserTab, target: Str, gap: Duration, is_finger: Bool = false) {
  tab.focus(target)  // This scrolls it into view.
  spot = middle_of(tab, target)
  press_at(tab, spot, is_finger: is_finger)
  wait(gap)
  press_at(tab, spot, is_finger: is_finger)
  wait(1s)
}

// This leaves "Your maps" open, with "Try" for the first of them over the main road.
fn save_six_maps(tab: BrowserTab) {
  tab.click("Your maps")
  for k in 1..=6 { save_as(tab, "Map {k}") }
}

test "a double click on Try doesn't erase the road behind it" {
  set_time_limit(480s)
  tab = open_desert()
  tab.click("Erase")
  save_six_maps(tab)
  press_twice(tab, "Try Map 1", each(150ms, 450ms))
  expect trial_totals(tab) == ["1,518 km", "9", "39", "750", "127"]
  expect not asks_to_start_over(tab)
}

test "a double click or a double tap on Start over builds no oasis" {
  set_time_limit(480s)
  (tab, is_phone) = (open_desert(), each(false, true))
  if is_phone { tab.resize(390, 844) }
  tab.click("Charger")
  tab.click("How it works")
  press_twice(tab, "Start over", 150ms, is_finger: is_phone)
  expect tab.count(css("dialog")) == 0 and tab.count(css(".sign")) == 9
}

test "a click that's elsewhere, or later, still reaches the map after a dialog has closed" {
  set_time_limit(480s)
  tab = open_desert()
  tab.click("Charger")
  tab.click("How it works")
  tab.click("Back to the desert")
  point_to(tab, vec2(112, 84))
  tab.double_click(css("canvas"))
  wait(500ms)
  expect trial_totals(tab)[..3] == ["1,518 km", "9", "41"]

  tab.click("Erase")
  save_six_maps(tab)
  press_twice(tab, "Try Map 1", 1s)
  expect trial_totals(tab)[0] == "1,503 km"
}
