import test_tabs { BrowserTab, css, wait }
import ../../fixtures/places { two_palms }
import ../../fixtures/visitor {
  asks_to_start_over, open_desert, point_to, save_as, save_map, trial_totals, use_tool,
}

with test_tabs

// Scrolls to a target, and gives its middle in the window's pixels.
fn spot_of(tab: BrowserTab, target: Str) -> (F64, F64) {
  tab.hover(target)
  box = tab.bounding_box(target)
  (box.x + box.width / 2, box.y + box.height / 2)
}

// Clicks or taps whatever is at a place in the window.
fn press_at(tab: BrowserTab, spot: (F64, F64), is_finger: Bool = false) {
  front = css(["main", "dialog", "dialog.confirm"][tab.count(css("dialog"))])
  corner = tab.bounding_box(front)
  (x, y) = (spot.0 - corner.x, spot.1 - corner.y)
  if is_finger {
    tab.finger_down(front, x, y)
    tab.finger_up()
  } else {
    tab.point_at(front, x, y)
    tab.pointer_down()
    tab.pointer_up()
  }
}

fn press_twice(tab: BrowserTab, target: Str, gap: Duration, is_finger: Bool = false) {
  spot = spot_of(tab, target)
  press_at(tab, spot, is_finger: is_finger)
  wait(gap)
  press_at(tab, spot, is_finger: is_finger)
  wait(1s)
}

// This leaves "Your maps" open, with "Try" for the first of them over the main road.
fn save_six_maps(tab: BrowserTab) {
  tab.click("Your maps")
  for k in 1..=6 { save_as(tab, "Map {k}") }
}

test "a double click on Try doesn't erase the road behind it" {
  set_time_limit(480s)
  tab = open_desert(has_gpu: false)
  tab.click("Erase")
  save_six_maps(tab)
  press_twice(tab, "Try Map 1", each(150ms, 450ms))
  expect trial_totals(tab)[..5] == ["1,518 km", "9", "39", "750", "127"]
  expect not asks_to_start_over(tab)
}

test "a double click or a double tap on Start over builds no oasis" {
  set_time_limit(480s)
  (tab, is_phone) = (open_desert(), each(false, true))
  if is_phone { tab.resize(390, 844) }
  tab.click("Charger")
  tab.click("How it works")
  press_twice(tab, "Start over", 150ms, is_finger: is_phone)
  expect tab.count(css("dialog")) == 0 and tab.count(css(".sign")) == 9
}

test "a click that's elsewhere, or later, still reaches the map after a dialog has closed" {
  set_time_limit(480s)
  tab = open_desert(has_gpu: false)
  tab.click("Charger")
  tab.click("How it works")
  tab.click("Back to the desert")
  point_to(tab, two_palms)
  tab.double_click(css("canvas"))
  wait(500ms)
  expect trial_totals(tab)[..3] == ["1,518 km", "9", "41"]

  tab.click("Erase")
  save_six_maps(tab)
  press_twice(tab, "Try Map 1", 1s)
  expect trial_totals(tab)[0] == "1,503 km"
}

type Exit = button(Text) | outside

// The key that opens each dialog, and each way to close it by a click.
const exits: List<(Text, Exit)> = [
  ("?", :button("Back to the desert")),
  ("?", :button("Start with no roads")),
  ("?", :button("Start over")),
  ("?", :outside),
  ("m", :button("Open Mine")),
  ("m", :button("Try Mine")),
  ("m", :button("Put the opening map on trial")),
  ("m", :button("Close")),
  ("m", :outside),
  ("c", :button("Compare them")),
  ("c", :button("Close")),
  ("c", :outside),
  ("r", :outside),
]

// Unplug has to be chosen. A click that reaches the map either takes a plug or gets this message.
fn has_missed_an_oasis(tab: BrowserTab) -> Bool {
  tab.count(css(".toast"), showing: "There's no oasis there") > 0
}

test "however a click or a tap closes a dialog, the map takes a second only after half a second" {
  set_time_limit(960s)
  (tab, is_finger) = (open_desert(has_gpu: false), each(false, true))
  slip = if is_finger { 14.0 } else { 4.0 }
  save_map(tab, "Mine")
  tab.click("Dismiss")
  _ = trial_totals(tab)
  tab.click("Unplug")
  for (key, exit) in exits {
    tab.press(key)
    spot = match exit {
      :button(label) => spot_of(tab, label)
      :outside => (100.0, 200.0)
    }

    press_at(tab, spot, is_finger: is_finger)
    expect tab.count(css("dialog")) == 0
    for _ in 0..2 {
      wait(240ms)
      press_at(tab, (spot.0 + slip, spot.1 - slip), is_finger: is_finger)
    }

    wait(300ms)
    expect not has_missed_an_oasis(tab)
    press_at(tab, spot, is_finger: is_finger)
    wait(300ms)
    expect has_missed_an_oasis(tab)
    tab.click("Dismiss")
    expect not has_missed_an_oasis(tab)
  }

  expect not asks_to_start_over(tab)
}

test "a double click on an answer does nothing to the map, whatever the question was covering" {
  set_time_limit(480s)
  tab = open_desert(has_gpu: false)
  save_six_maps(tab)
  tab.click("Delete Map 1")
  expect tab.bounding_box("Keep it").overlaps(tab.bounding_box("Open Map 4"))
  press_twice(tab, "Keep it", 150ms)
  expect tab.texts(css("time")) == ["Friday 15:00"]

  tab.click("Close")
  use_tool(tab, "Unplug", [two_palms])
  tab.click("How it works")
  tab.click("Start over")
  press_twice(tab, "Discard my changes", 150ms)
  expect not has_missed_an_oasis(tab) and not asks_to_start_over(tab)
}

test "a second click that slides as it's let go draws nothing, but a key's closing holds back no click" {
  set_time_limit(480s)
  tab = open_desert(has_gpu: false)
  tab.click("How it works")
  spot = spot_of(tab, "Back to the desert")
  press_at(tab, spot)
  tab.pointer_down()
  tab.point_at(css("canvas"), spot.0 - 60, spot.1)
  tab.pointer_up()
  wait(1s)
  expect not asks_to_start_over(tab)

  tab.click("Unplug")
  tab.click("Compare")
  title = spot_of(tab, css("dialog h2"))
  press_at(tab, title)
  tab.press("escape")
  press_at(tab, title)
  wait(500ms)
  expect has_missed_an_oasis(tab)
}
