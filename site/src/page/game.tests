import test_tabs { BrowserTab, wait }
import ../visitor { asks_to_start_over, come_back, open_desert, open_saved, save_as, use_tool }

with test_tabs

const two_palms = vec2(112, 84)

fn times_asked(tab: BrowserTab) -> Int { tab.browser_messages().count(it => it == "Leave site?") }

// Whether the browser asks first. The page is reloaded either way.
fn asks_to_reload(tab: BrowserTab) -> Bool {
  before = times_asked(tab)
  come_back(tab)
  times_asked(tab) > before
}

fn save(tab: BrowserTab, name: Str) {
  tab.click("Your maps")
  save_as(tab, name)
  tab.click("Close")
}

fn delete(tab: BrowserTab, name: Str) {
  tab.click("Your maps")
  tab.click("Delete {name}")
  tab.click("Delete it")
  wait(1s)
  tab.click("Close")
}

test "the browser asks before a reload that would lose the map, and at no other" {
  set_time_limit(480s)
  tab = open_desert()
  expect not asks_to_reload(tab)

  use_tool(tab, "Unplug", [two_palms])
  expect asks_to_reload(tab)

  for tool in ["Unplug", "Charger"] { use_tool(tab, tool, [two_palms]) }
  expect not asks_to_reload(tab)

  use_tool(tab, "Unplug", [two_palms])
  save(tab, "Mine")
  expect not asks_to_reload(tab)

  use_tool(tab, "Charger", [two_palms])
  save(tab, "Other")
  delete(tab, "Other")
  expect asks_to_reload(tab)

  tab.click("How it works")
  tab.click("Start with no roads")
  wait(1s)
  expect not asks_to_reload(tab)
}
