import shading { vec2 }
import test_tabs { css }
import ../fixtures/places { last_chance }
import ../fixtures/visitor {
  color_of, first_figures, is_asphalt, is_blue, is_green, is_red, open_desert, roof_of, run_for,
  take_a_look,
}
import ../world/opening
import ./forecourt

with test_tabs

test "the first picture has the land, the roads, the oases and the cars where they should be" {
  set_time_limit(480s)
  tab = open_desert()
  take_a_look(tab)
  sand = color_of(tab, vec2(420, 170))
  expect sand.r > 200 and sand.r > sand.g > sand.b
  expect color_of(tab, vec2(132, 262)).g < sand.g - 40  // This is red rock.
  expect color_of(tab, vec2(268, 206)).b > sand.b + 40  // This is salt.
  highways = opening.build().roads
  expect is_asphalt(color_of(tab, highways.at(highways.nearest(vec2(485, 160), 10) else 0)))

  in_town = scenery.lay_out(opening.build()).filter(it => (it.pose.at - last_chance).length() < 20)
  expect in_town.any(it => it.kind == :pool and is_blue(color_of(tab, it.pose.at)))
  expect in_town.any(it => it.kind == :palm and color_of(tab, it.pose.at).r < 70)
  expect in_town.count(it => it.kind == :house and color_of(tab, it.pose.at).g < 110) > 3

  for oasis in opening.holiday_under_way(1).network.oases {
    expect is_blue(color_of(tab, oasis.site.center + oasis.site.away))
    plugs = oasis.charger.plugs
    if plugs.find_last_where(plug => plug is none) is some(free) {
      expect is_blue(color_of(tab, forecourt.bay(oasis.site, free, plugs.size).at))
    }
  }

  drained = first_figures().filter(it => it.doing == :waiting and it.charge < 0.16)
  expect drained.size > 5 and drained.all(it => is_red(color_of(tab, roof_of(it))))

  // One car may be passing another, and so hide it.
  fresh = first_figures().filter(it => it.doing == :driving and it.charge > 0.7)
  expect fresh.count(it => is_green(color_of(tab, roof_of(it)))) * 3 > fresh.size * 2 > 0
}

test "at night the sand is dark, and the towns, oases and headlights shine" {
  set_time_limit(480s)
  tab = open_desert()
  run_for(tab, 9)
  take_a_look(tab)
  expect tab.texts(css("time")) == ["Saturday 0:00"]
  sand = color_of(tab, vec2(420, 170))
  expect sand.r < 80 and sand.b > sand.r
  houses = scenery.lay_out(opening.build()).filter(it => it.kind == :house)
  expect houses[..20].count(it => color_of(tab, it.pose.at).r > sand.r + 60) > 15
  expect color_of(tab, vec2(112, 102)).g > sand.g + 30

  var desert = opening.holiday_under_way(1)
  desert.run(9 * 600)
  ahead = desert.traffic.legs
    .filter_map(leg => leg.whereabouts())
    .map(((at, heading)) => at + heading * 6)
  expect ahead[..20].count(at => color_of(tab, at).r > 75) >= 18
}
