import shading { vec2 }
import test_tabs { css }
import ../../fixtures/places { halfway, sweetwater }
import ../../fixtures/visitor {
  count_of, expect_plugs, first_figures, open_desert, pixel_of, use_tool,
}
import ../../rules/battery
import ../../world/opening

with test_tabs

test "the panel and the signs say what's in the desert" {
  set_time_limit(480s)
  (tab, desert) = (open_desert(), opening.holiday_under_way(1))
  expect tab.texts(css("time")) == ["Friday 15:00"]
  expect count_of(tab, "Driving") == first_figures().count(it => it.doing == :driving)
  expect count_of(tab, "Charging") == first_figures().count(it => it.doing == :charging)
  expect count_of(tab, "In line") == first_figures().count(it => it.doing == :waiting)
  expect count_of(tab, "Arrived") == desert.traffic.arrived
  expect count_of(tab, "Stayed home") == desert.regrets.total
  expect count_of(tab, "Stranded") == 0
  expect tab.texts(css(".sign.jammed")) == ["Sweetwater 2 h 05"]
  expect tab.texts(css(".sign.clear")).has("Coyote Wells no wait")

  // A label is centered on a point that's a little way from what it names.
  for (label, at) in [
    (css(".jammed"), sweetwater),
    (css(".town", text: "Juniper"), vec2(290, 42)),
  ] {
    (box, (x, y)) = (tab.bounding_box(label), pixel_of(tab, at))
    expect (box.x + box.width / 2 - x).abs() < 30 and 30 < y - (box.y + box.height / 2) < 70
  }
}

test "a sign is green up to 10 minutes, yellow beyond that, and red for the longest waits" {
  set_time_limit(480s)
  tab = open_desert()
  expect tab.texts(css(".sign.clear"))
    == ["Coyote Wells no wait", "Salt Gate 10 min", "Two Palms no wait", "Dry Gulch no wait"]
  expect tab.texts(css(".sign.busy"))
    == ["Halfway 14 min", "Roadrunner 28 min", "Eagle Spring 23 min", "Tamarisk 19 min"]
  expect tab.texts(css(".sign.jammed span")) == ["Sweetwater"]
}

test "at a busy oasis a car goes back in line, and the sign posts the longer wait at once" {
  set_time_limit(480s)
  (tab, sign) = (open_desert(), css(".sign", showing: "Sweetwater"))
  (charging, waiting) = (count_of(tab, "Charging"), count_of(tab, "In line"))
  expect tab.texts(sign) == ["Sweetwater 2 h 05"]
  use_tool(tab, "Unplug", [sweetwater])
  expect count_of(tab, "Charging") == charging - 1 and count_of(tab, "In line") == waiting + 1

  // With one plug, the wait is all that's left to do for everyone who's there.
  guests = opening.holiday_under_way(1).network.oases[8].charger.guests()
  seconds = guests.sum(it => {
    pack = it.car.battery
    it.hookup_left * 6 + battery.seconds_to_charge(pack.capacity, pack.level, it.goal)
  })

  expect tab.texts(sign) == ["Sweetwater {words.duration(seconds)}"] and seconds > 4 * 3600

  tab.click("Normal speed")
  use_tool(tab, "Unplug", [halfway])
  use_tool(tab, "Charger", [sweetwater])
  expect_plugs(tab, "Halfway", 6)
}
