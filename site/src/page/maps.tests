import shading { vec2 }
import test_tabs { css, wait }
import ../visitor { come_back, open_desert, save_as, saved_names, stored_map, use_tool }
import ../world/blueprint { Blueprint }
import ../world/opening

with test_tabs

const tamarisk = vec2(296, 181)

test "a saved map is there on the next visit, and replacing or deleting it asks first" {
  set_time_limit(480s)
  tab = open_desert()
  tab.click("Your maps")
  save_as(tab, "South road")
  first = stored_map(tab, "South road")
  expect blueprint.read(first else "") == Blueprint(opening.build())

  come_back(tab)
  use_tool(tab, "Charger", [tamarisk])
  tab.click("Your maps")
  expect saved_names(tab) == ["South road"] and tab.count(css(".badge")) == 0
  save_as(tab, "  South road ")
  expect tab.is_visible("Replace “South road”?")
  tab.click("Keep the old one")
  wait(1s)
  expect stored_map(tab, "South road") == first
  save_as(tab, "  South road ")
  tab.click("Replace it")
  wait(1s)
  expect stored_map(tab, "South road") != first
  expect saved_names(tab) == ["South road"] and tab.texts(css(".badge")) == ["on screen"]

  tab.click("Delete South road")
  tab.click("Keep it")
  wait(1s)
  expect saved_names(tab) == ["South road"]
  tab.click("Delete South road")
  tab.click("Delete it")
  wait(1s)
  expect saved_names(tab).is_empty() and stored_map(tab, "South road") is none
}

test "a bad name, a thirteenth map and a browser that's full each get a message" {
  set_time_limit(480s)
  (tab, alert) = (open_desert(), css("dialog .alert"))
  tab.click("Your maps")
  for name in ["   ", "a".repeat(31)] {
    save_as(tab, name)
    expect tab.texts(alert) == ["A name needs 1 to 30 characters."]
  }

  tab.set_storage_full(true)
  save_as(tab, "No room")
  expect tab.has_text(alert, "This browser wouldn't keep the map.") and saved_names(tab).is_empty()
  tab.set_storage_full(false)

  for k in 1..=12 { save_as(tab, "Map/{k}") }
  expect saved_names(tab).size == 12 and tab.count(alert) == 0
  save_as(tab, "One more")
  expect tab.has_text(alert, "There's room for only 12 maps.") and saved_names(tab).size == 12
  save_as(tab, "Map/7")
  tab.click("Replace it")
  wait(1s)
  expect tab.is_visible("Saved as “Map/7”.") and tab.count(alert) == 0
  expect saved_names(tab).size == 12
}

test "two tabs that save at once both see both maps" {
  set_time_limit(480s)
  tabs = [open_desert(), open_desert()]
  for k, tab in tabs {
    tab.click("Your maps")
    tab.type("Save the map on screen as", "Tab {k}")
  }

  for tab in tabs { tab.click("Save") }
  wait(2s)
  expect tabs.all(tab => saved_names(tab) == ["Tab 0", "Tab 1"])
}
