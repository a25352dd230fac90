import shading { vec2 }
import test_tabs { css, wait }
import ../../fixtures/maps { largest_map }
import ../../fixtures/places { jackrabbit, tamarisk }
import ../../fixtures/visitor {
  asks_to_start_over, build_south_road, color_of, come_back, count_of, delete_listed, is_asphalt,
  open_desert, open_saved, run_for, save_as, save_map, save_over, saved_names, stored_map,
  take_a_look, use_tool,
}
import ../../world/blueprint { Blueprint }
import ../../world/opening

with test_tabs

test "a saved map is there on the next visit, and replacing or deleting it asks first" {
  set_time_limit(480s)
  tab = open_desert()
  tab.click("Your maps")
  save_as(tab, "South road")
  first = stored_map(tab, "South road")
  expect blueprint.read(first else "") == Blueprint(opening.build())

  come_back(tab)
  use_tool(tab, "Charger", [tamarisk])
  tab.click("Your maps")
  expect saved_names(tab) == ["South road"] and tab.count(css(".badge")) == 0
  save_as(tab, "  South road ")
  expect tab.is_visible("Replace “South road”?")
  tab.click("Keep the old one")
  wait(1s)
  expect stored_map(tab, "South road") == first
  save_over(tab, "  South road ")
  expect stored_map(tab, "South road") != first
  expect saved_names(tab) == ["South road"] and tab.texts(css(".badge")) == ["on screen"]

  tab.click("Delete South road")
  tab.click("Keep it")
  wait(1s)
  expect saved_names(tab) == ["South road"]
  delete_listed(tab, "South road")
  expect saved_names(tab).is_empty() and stored_map(tab, "South road") is none
}

test "a bad name, a thirteenth map and a browser that's full each get a message" {
  set_time_limit(480s)
  (tab, alert) = (open_desert(), css("dialog .alert"))
  tab.click("Your maps")
  for name in ["   ", "a".repeat(31)] {
    save_as(tab, name)
    expect tab.texts(alert) == ["A name needs 1 to 30 characters."]
  }

  tab.set_storage_full(true)
  save_as(tab, "No room")
  expect tab.has_text(css(".toast"), "This browser wouldn't keep the map.")
    and saved_names(tab).is_empty()
  tab.set_storage_full(false)

  for k in 1..=12 { save_as(tab, "Map/{k}") }
  expect saved_names(tab).size == 12 and tab.count(alert) == 0
  save_as(tab, "One more")
  expect tab.has_text(alert, "There's room for only 12 maps.") and saved_names(tab).size == 12
  save_over(tab, "Map/7")
  expect tab.is_visible("Saved as “Map/7”.") and tab.count(alert) == 0
  expect saved_names(tab).size == 12
}

test "two tabs that save at once both see both maps" {
  set_time_limit(480s)
  tabs = [open_desert(), open_desert()]
  for k, tab in tabs {
    tab.click("Your maps")
    tab.type("Save the map on screen as", "Tab {k}")
  }

  for tab in tabs { tab.click("Save") }
  wait(2s)
  expect tabs.all(tab => saved_names(tab) == ["Tab 0", "Tab 1"])
}

test "a saved map opens on the next visit as it was, at 7:00 with no cars, and can be built on" {
  set_time_limit(1920s)
  tab = open_desert()
  build_south_road(tab)
  expect asks_to_start_over(tab)
  save_map(tab, "South road")
  expect not asks_to_start_over(tab)

  come_back(tab)
  open_saved(tab, "South road")
  expect tab.count(css("dialog")) == 0 and tab.texts(css("time")) == ["Friday 7:00"]
  expect ["Driving", "Charging", "In line"].all(label => count_of(tab, label) == 0)
  signs = tab.texts(css(".sign span"))
  expect signs.size == 9 and signs.has("Jackrabbit") and not signs.has("Tamarisk")
  take_a_look(tab)
  expect is_asphalt(color_of(tab, vec2(91, 285.5)))

  // Saved again, it's the same to the last digit.
  save_map(tab, "Again")
  expect stored_map(tab, "Again") == stored_map(tab, "South road")

  // Until the afternoon, the gap is in shade that's as dark as asphalt.
  run_for(tab, 6)
  take_a_look(tab)
  old_roads = opening.build().roads
  gap = old_roads.at(old_roads.nearest(vec2(345, 290), 7) else panic("a road was here"))
  expect not is_asphalt(color_of(tab, gap)) and count_of(tab, "Driving") > 20
  expect color_of(tab, vec2(300, 145)).b > 165  // This is the wind's dust.
  use_tool(tab, "Charger", [jackrabbit])
  expect asks_to_start_over(tab)
  open_saved(tab, "South road")
  expect tab.is_visible("Open “South road”?")
  tab.click("Keep my map")
  wait(1s)
  expect tab.texts(css("time")) == ["Friday 13:00"]
  tab.click("Open South road")
  tab.click("Discard my changes")
  wait(1s)
  expect tab.texts(css("time")) == ["Friday 7:00"] and not asks_to_start_over(tab)
}

test "a damaged map is refused with a message, and harms nothing else" {
  set_time_limit(480s)
  tab = open_desert()
  for name in ["A", "B", "C"] {
    use_tool(tab, "Charger", [tamarisk])
    save_map(tab, name)
  }

  (was, now) = each((`"plugs":7`, `"plugs":9`), (`"neighbors":[7,`, `"neighbors":[7000,`))
  text = stored_map(tab, "B") else panic("it's saved")
  expect text.contains(was)
  tab.store_file("maps/B", text.replace(was, now).bytes)
  come_back(tab)
  before = tab.texts(css(".sign, .panel"))
  expect tab.texts(css("time")) == ["Friday 15:00"] and tab.count(css(".toast")) == 0

  open_saved(tab, "B")
  expect tab.is_visible("The map “B” is damaged, or breaks the limits.")
  expect tab.texts(css(".badge")) == ["damaged"]
  delete_listed(tab, "B")
  expect saved_names(tab) == ["A", "C"]
  tab.click("Close")
  expect tab.texts(css(".sign, .panel")) == before

  for name in ["A", "C"] {
    open_saved(tab, name)
    tab.click("Your maps")
    expect tab.texts(css(".saved li:has(.badge) b")) == [name]
    expect tab.texts(css("time")) == ["Friday 7:00"]
    tab.click("Close")
  }
}

test "twelve of the largest maps can be saved, and opened on the next visit" {
  set_time_limit(480s)
  (tab, largest) = (open_desert(), Blueprint(largest_map()))
  tab.store_file("maps/Map 1", largest.write().bytes)
  come_back(tab)
  open_saved(tab, "Map 1")
  tab.click("Your maps")
  for k in 2..=12 { save_as(tab, "Map {k}") }

  come_back(tab)
  open_saved(tab, "Map 12")
  expect tab.count(css(".sign")) == 24
  tab.click("Your maps")
  expect tab.texts(css(".badge")) == List.filled(12, Text("on screen"))
  expect blueprint.read(stored_map(tab, "Map 12") else "") == largest
}

test "a map that isn't kept gets a message even if the dialog has been closed" {
  set_time_limit(480s)
  tab = open_desert()
  tab.set_storage_full(true)
  for key in ["m", "a", "enter", "escape"] { tab.press(key) }
  wait(20s)
  expect tab.count(css("dialog")) == 0
  expect tab.has_text(css(".toast"), "This browser wouldn't keep the map.")
}
