import shading { vec2 }
import test_tabs { BrowserTab, css, wait }
import ../../fixtures/places { bare_sand, halfway }
import ../../fixtures/visitor {
  asks_to_start_over, click_at, count_of, first_figures, is_in_view, open_desert, run_for, use_tool,
}

with test_tabs

const follow = "Follow a driver, or click any car"
const panel = css(".panel")

fn shows_heading(tab: BrowserTab) -> Bool { is_in_view(tab, css(".story h2"), panel) }

test "Follow a driver brings the card's heading into view, and then the panel stays where it's put" {
  set_time_limit(480s)
  tab = open_desert(has_gpu: false)
  for (width, height) in [(1336, 700), (390, 844), (844, 390), (390, 664)] {
    tab.resize(width, height)
    tab.click(follow)
    wait(500ms)
    expect shows_heading(tab)

    // On a phone that's upright the card is first in the panel, and elsewhere it's near the end.
    tab.scroll_by(panel, 0, if width < height { 2000 } else { -2000 })
    was_shown = shows_heading(tab)
    expect width == 1336 or not was_shown
    tab.press("p")
    wait(10s)
    tab.press("p")
    expect shows_heading(tab) == was_shown

    tab.click("Stop following")
    wait(500ms)
  }
}

test "however a driver is chosen, even again, the card's heading comes into view from anywhere" {
  set_time_limit(960s)
  tab = open_desert(has_gpu: false)
  cars = first_figures().filter(it => it.doing == :waiting and it.pose.at.y > 150)
  for (width, height) in [(1336, 700), (844, 390), (568, 320), (390, 844), (375, 553)] {
    tab.resize(width, height)
    wait(500ms)
    for scroll in [-2000.0, 2000.0] {
      // Without a car, it's the key that chooses.
      for car in [none, none, some(cars[0]), some(cars[0]), some(cars[cars.size - 1])] {
        tab.scroll_by(panel, 0, scroll)
        if car is some(figure) {
          click_at(tab, figure.pose.at)
        } else {
          tab.press("f")
          wait(500ms)
        }

        expect shows_heading(tab)
      }

      tab.click("Stop following")
      wait(500ms)
    }
  }
}

test "building doesn't bring the card back into view" {
  set_time_limit(480s)
  tab = open_desert(has_gpu: false)
  tab.resize(844, 390)
  tab.press("f")
  wait(500ms)
  tab.scroll_by(panel, 0, -2000)
  use_tool(tab, "Charger", [halfway])
  use_tool(tab, "Highway", [vec2(90, 310), vec2(130, 310)])
  expect not shows_heading(tab)
}

test "F follows a driver with stops to make, and a click on the sand lets them go" {
  set_time_limit(480s)
  tab = open_desert(has_gpu: false)
  tab.press("f")
  wait(500ms)
  expect tab.texts(css(".story h2")) == ["Santa Brisa → Lucky Palms"]
  expect tab.texts(css(".doing")) == ["A hatchback, driving to Salt Gate 92%"]
  use_tool(tab, "Look", [bare_sand])
  expect tab.count(css(".story")) == 0 and not asks_to_start_over(tab)
}

test "the card of a driver whose oasis is erased under them stays until they're towed away" {
  set_time_limit(480s)
  tab = open_desert()
  use_tool(tab, "Look", [vec2(295, 329.5)])
  expect tab.texts(css(".doing")) == ["A camper, charging at Sweetwater 67%"]

  // This is on the road that Sweetwater stands by.
  use_tool(tab, "Erase", [vec2(290, 309)])
  expect tab.count(css(".sign")) == 8 and count_of(tab, "Stranded") == 13
  expect tab.texts(css(".doing")) == ["A camper, waiting for a tow 67%"]
  expect tab.texts(css(".story li"))[2] == "a lost oasis: 13 → 70%, no wait posted"
  run_for(tab, 1)
  expect tab.count(css(".story")) == 0
}
