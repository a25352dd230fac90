import shading { Vec2, vec2 }
import test_tabs { BrowserTab, css, wait }
import ../visitor {
  asks_to_start_over, canvas, color_of, is_red, open_desert, point_to, press_times, read_report,
  take_a_look,
}
import ../world/opening

with test_tabs

const halfway = vec2(352, 122)

// The marker starts in the middle of the map, and each arrow moves it 5 km.
fn put_marker_on_two_palms(tab: BrowserTab) {
  tab.focus(canvas)
  press_times(tab, "left", 30)
  press_times(tab, "up", 18)
}

fn press(tab: BrowserTab, key: Str) {
  tab.press(key)
  wait(500ms)
}

fn oasis_count(tab: BrowserTab) -> Int { tab.count(css(".sign")) }

fn shows_marker(tab: BrowserTab) -> Bool {
  tab.count(css(".marker")) == 1
    and tab.bounding_box(css(".marker")).overlaps(tab.bounding_box(canvas))
}

// The oases that have Unplug's ring, while the whole map is in view.
fn ringed(tab: BrowserTab) -> List<Text> {
  take_a_look(tab)
  curbs: List<Vec2> = [vec2(11.5, 0), vec2(-11.5, 0), vec2(0, 11.5), vec2(0, -11.5)]
  opening.build().oases
    .filter(it => curbs.count(curb => is_red(color_of(tab, it.site.center + curb))) > 2)
    .map(it => it.name)
}

test "after the mouse has moved, Enter only rings the marker's oasis, and the next unplugs it" {
  set_time_limit(480s)
  tab = open_desert()
  tab.press("7")
  put_marker_on_two_palms(tab)
  point_to(tab, halfway)
  expect ringed(tab) == ["Halfway"]
  press(tab, "enter")
  expect ringed(tab) == ["Two Palms"]

  // If the first Enter had taken a plug too, there'd be two.
  press(tab, "enter")
  tab.press("t")
  read_report(tab)
  expect ["Two Palms 3 plugs", "Halfway 7 plugs"].all(it => tab.texts(css(".oases header")).has(it))
}

test "with the marker off the screen, a key only brings it back, and the next Enter erases" {
  set_time_limit(480s)
  tab = open_desert()
  tab.press("5")
  put_marker_on_two_palms(tab)
  tab.scroll_by(canvas, 0, -600)
  tab.scroll_by(canvas, 0, -600)
  expect not shows_marker(tab)
  press(tab, each("enter", "shift+left"))
  expect shows_marker(tab) and oasis_count(tab) == 9

  if each(true, false) {
    expect not asks_to_start_over(tab)
  } else {
    press(tab, "enter")
    expect oasis_count(tab) == 8 and tab.count(css(".sign"), showing: "Two Palms") == 0
  }
}
