import test_tabs { BrowserTab, css, wait }
import ../../fixtures/places { two_palms }
import ../../fixtures/visitor { open_desert, save_as, use_tool }

with test_tabs

// The front dialog can't be scrolled any farther up. It's left scrolled down, for the next time.
fn expect_to_be_at_top(tab: BrowserTab) {
  front = if tab.count(css("dialog")) == 1 { "dialog" } else { "dialog.confirm" }
  before = tab.bounding_boxes(css("{front} > *"))
  tab.scroll_by(css(front), 0, -5000)
  expect tab.bounding_boxes(css("{front} > *")) == before
  tab.scroll_by(css(front), 0, 5000)
}

test "every dialog and question opens at its top, in any window, however it was left" {
  set_time_limit(960s)
  (tab, name) = (open_desert(has_gpu: false), "W".repeat(30))
  tab.click("Your maps")
  for k in 1..=11 {
    save_as(tab, if k == 1 { copy name } else { "Map {k}" })
  }

  tab.click("Close")
  use_tool(tab, "Unplug", [two_palms])
  tab.click("Compare")
  tab.click("Compare them")
  wait(60s)

  // The key that opens each dialog, and its buttons that ask a question.
  dialogs: List<(Text, List<Text>)> = [
    ("?", ["Start over"]),
    ("m", ["Open {name}", "Delete {name}"]),
    ("c", []),
    ("r", []),
  ]

  // The last is a laptop's window at a zoom of 400%.
  for (width, height) in [(1336, 700), (390, 844), (844, 390), (568, 320), (334, 175)] {
    tab.resize(width, height)
    for (key, askers) in dialogs {
      tab.press(key)
      expect_to_be_at_top(tab)
      for asker in askers {
        tab.click(asker)
        expect_to_be_at_top(tab)
        tab.press("escape")
      }

      tab.press("escape")
    }
  }
}
