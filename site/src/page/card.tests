import shading { vec2 }
import test_tabs { BrowserTab, css, wait }
import ../fixtures/places { halfway }
import ../fixtures/visitor { first_figures, is_in_view, open_desert, point_to, use_tool }

with test_tabs

const follow = "Follow a driver, or click any car"
const panel = css(".panel")

fn shows_heading(tab: BrowserTab) -> Bool { is_in_view(tab, css(".story h2"), panel) }

test "Follow a driver brings the card's heading into view, and then the panel stays where it's put" {
  set_time_limit(480s)
  tab = open_desert(has_gpu: false)
  for (width, height) in [(1336, 700), (390, 844), (844, 390), (390, 664)] {
    tab.resize(width, height)
    tab.click(follow)
    wait(500ms)
    expect shows_heading(tab)

    // On a phone that's upright the card is first in the panel, and elsewhere it's near the end.
    tab.scroll_by(panel, 0, if width < height { 2000 } else { -2000 })
    was_shown = shows_heading(tab)
    expect width == 1336 or not was_shown
    tab.press("p")
    wait(10s)
    tab.press("p")
    expect shows_heading(tab) == was_shown

    tab.click("Stop following")
    wait(500ms)
  }
}

test "however a driver is chosen, even again, the card's heading comes into view from anywhere" {
  set_time_limit(960s)
  tab = open_desert(has_gpu: false)
  cars = first_figures().filter(it => it.doing == :waiting and it.pose.at.y > 150)
  for (width, height) in [(1336, 700), (844, 390), (568, 320), (390, 844), (375, 553)] {
    tab.resize(width, height)
    wait(500ms)
    for scroll in [-2000.0, 2000.0] {
      // Without a car, it's the key that chooses.
      for car in [none, none, some(cars[0]), some(cars[0]), some(cars[cars.size - 1])] {
        tab.scroll_by(panel, 0, scroll)
        if car is some(figure) {
          point_to(tab, figure.pose.at)
          tab.pointer_down()
          tab.pointer_up()
        } else {
          tab.press("f")
        }

        wait(500ms)
        expect shows_heading(tab)
      }

      tab.click("Stop following")
      wait(500ms)
    }
  }
}

test "building doesn't bring the card back into view" {
  set_time_limit(480s)
  tab = open_desert(has_gpu: false)
  tab.resize(844, 390)
  tab.press("f")
  wait(500ms)
  tab.scroll_by(panel, 0, -2000)
  use_tool(tab, "Charger", [halfway])
  use_tool(tab, "Highway", [vec2(90, 310), vec2(130, 310)])
  expect not shows_heading(tab)
}
