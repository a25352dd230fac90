import shading { vec2 }
import test_tabs { css }
import ../../fixtures/places { last_chance }
import ../../fixtures/visitor { color_of, open_desert, run_for, take_a_look, use_tool }
import ../../scene/ghosts
import ../../world/opening

with test_tabs

test "the trips that nobody dared are drawn and listed, until a road mends them" {
  set_time_limit(480s)
  (tab, desert) = (open_desert(), opening.holiday_under_way(1))
  take_a_look(tab)
  worst = desert.regrets.gaps().first_where(it => it.reason == :no_road) else panic("there's one")
  expect tab.texts(css("li.no_road"))[0]
    == "Last Chance – {worst.other.title} no road {worst.count}"

  // In the open desert, only a ghost or its arc is bluer than it's green.
  floating =
    desert.regrets.recent.map(it => ghosts.ghost_of(it, desert.now)).filter(it => it.opacity > 0.9)
  dots = ghosts.dots(desert.regrets, desert.now).filter(it => it.opacity > 0.8)
  for places in [floating.map(it => it.pose.at + it.pose.heading * 0.8), dots.map(it => it.at)] {
    colors = List.filled_by(12, k => color_of(tab, places[k * places.size / 12]))
    expect colors.count(color => color.b > color.g + 10) >= 10
  }

  use_tool(tab, "Highway", [last_chance, vec2(38, 180)])
  run_for(tab, 5)
  expect tab.count(css("li.no_road")) == 0
}
