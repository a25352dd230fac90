import test_tabs { BrowserTab, css, wait }
import ../visitor { is_in_view, open_desert }

with test_tabs

const follow = "Follow a driver, or click any car"
const panel = css(".panel")

fn shows_heading(tab: BrowserTab) -> Bool { is_in_view(tab, css(".story h2"), panel) }

test "Follow a driver brings the card's heading into view, and then the panel stays where it's put" {
  set_time_limit(480s)
  tab = open_desert(has_gpu: false)
  for (width, height) in [(1336, 700), (390, 844), (844, 390), (390, 664)] {
    tab.resize(width, height)
    tab.click(follow)
    wait(500ms)
    expect shows_heading(tab)

    // On a phone that's upright the card is first in the panel, and elsewhere it's near the end.
    tab.scroll_by(panel, 0, if width < height { 2000 } else { -2000 })
    was_shown = shows_heading(tab)
    expect width == 1336 or not was_shown
    tab.press("p")
    wait(10s)
    tab.press("p")
    expect shows_heading(tab) == was_shown

    tab.click("Stop following")
    wait(500ms)
  }
}
