import shading { vec2 }
import test_tabs { BrowserTab, open_blank_tab, wait }
import ../../fixtures/places { two_palms }
import ../../fixtures/visitor {
  asks_to_start_over, choose_beginning, come_back, delete_map, open_desert, open_saved, run_for,
  save_map, use_tool,
}

with test_tabs

fn times_asked(tab: BrowserTab) -> Int { tab.browser_messages().count(it => it == "Leave site?") }

// Whether the browser asks first. The page is reloaded either way.
fn asks_to_reload(tab: BrowserTab) -> Bool {
  before = times_asked(tab)
  come_back(tab)
  times_asked(tab) > before
}

test "the browser asks before a reload that would lose the map, and at no other" {
  set_time_limit(480s)
  tab = open_desert(has_gpu: false)
  expect not asks_to_reload(tab)

  use_tool(tab, "Unplug", [two_palms])
  expect asks_to_reload(tab)

  for tool in ["Unplug", "Charger"] { use_tool(tab, tool, [two_palms]) }
  expect not asks_to_reload(tab)

  use_tool(tab, "Unplug", [two_palms])
  save_map(tab, "Mine")
  expect not asks_to_reload(tab)

  use_tool(tab, "Charger", [two_palms])
  save_map(tab, "Other")
  delete_map(tab, "Other")
  expect asks_to_reload(tab)

  choose_beginning(tab, "Start with no roads")
  expect not asks_to_reload(tab)
}

// The ways to come to have a map with no copy, or one with a copy.
type History =
  | only_watched
  | drew
  | painted
  | erased
  | drew_and_erased
  | failed_to_save
  | opened
  | opened_and_changed
  | discarded
  | lost_in_another_tab
  | damaged_in_another_tab

fn act_out(tab: BrowserTab, history: History) {
  sand = [vec2(90, 310), vec2(130, 310)]
  if history is not :only_watched | :painted | :erased { use_tool(tab, "Highway", sand) }
  if history is :opened | :opened_and_changed | :lost_in_another_tab | :damaged_in_another_tab {
    save_map(tab, history.name)
    open_saved(tab, history.name)
  }

  match history {
    :only_watched => run_for(tab, 1)
    :drew | :opened => {}
    :painted | :opened_and_changed => use_tool(tab, "Wind", sand)
    :erased => use_tool(tab, "Erase", [two_palms])
    :drew_and_erased => use_tool(tab, "Erase", sand)
    :failed_to_save => {
      tab.set_storage_full(true)
      save_map(tab, history.name)
    }
    :discarded => {
      for button in ["How it works", "Start over", "Discard my changes"] { tab.click(button) }
    }
    :lost_in_another_tab => tab.store_file("maps/{history.name}", none)
    :damaged_in_another_tab => tab.store_file("maps/{history.name}", "\{".bytes)
  }

  wait(1s)
}

test "whatever has happened, leaving asks just when Start over does" {
  set_time_limit(480s)
  (tab, history) = (open_desert(has_gpu: false), each(History.all))
  act_out(tab, history)
  has_copy = history is :only_watched | :drew_and_erased | :opened | :discarded

  // This would begin again if there's a copy, and so hide a question that shouldn't be asked.
  if not has_copy { expect asks_to_start_over(tab) }
  expect asks_to_reload(tab) == not has_copy
}

test "the browser asks before the tab is closed or goes elsewhere, even if it's hidden" {
  set_time_limit(480s)
  tab = open_desert(has_gpu: false)
  use_tool(tab, "Unplug", [two_palms])
  tab.visit("/?elsewhere")
  expect times_asked(tab) == 1

  wait(1s)
  use_tool(tab, "Unplug", [two_palms])
  save_map(tab, "Mine")
  tab.hide()
  tab.store_file("maps/Mine", none)
  wait(1s)
  other = open_blank_tab()
  tab.close()
  expect times_asked(other) == 2
}
