import shading { vec2 }
import ../rules/clock { ticks_per_hour }
import ./desert { Desert }
import ./opening

// This is the ticket's "South road".
pub fn south_road() -> Desert {
  var desert = Desert(opening.build(), 0, 1)
  desert.draw_highway([vec2(52, 306), vec2(130, 262), vec2(236, 308)])
  desert.add_plug(vec2(170, 296)) catch _ { panic("the site is clear") }
  desert.paint_wind(vec2(330, 150), vec2(150, 210))
  for at in [vec2(345, 290), vec2(296, 181)] { desert.erase(at, at) }
  desert
}

fn oases_of(built: Network) -> List<(Text, Vec2, Vec2, Vec2, Int)> {
  built.oases.map(
    it => (
      copy it.name,
      built.roads.at(it.site.node),
      it.site.center,
      it.site.away,
      it.charger.plugs.size,
    )
  )
}

fn expect_same_map(rebuilt: Network, built: Network) {
  expect rebuilt.roads.links() == built.roads.links()
  expect rebuilt.roads.link_count == built.roads.link_count
  expect rebuilt.wind == built.wind and oases_of(rebuilt) == oases_of(built)
  expect Blueprint(rebuilt) == Blueprint(built)
}

test "a blueprint has the roads, the wind and the oases, but no cars and no erased roads" {
  var desert = south_road()
  desert.run(9 * ticks_per_hour)
  (built, rebuilt) = (desert.network, Blueprint(desert.network).build())
  expect_same_map(rebuilt, built)
  expect built.oases.any(it => it.charger.headcount() > 0) and not built.roads.ruins.is_empty()
  expect rebuilt.oases.all(it => it.charger.headcount() == 0) and rebuilt.roads.ruins.is_empty()
  expect rebuilt.roads.nodes.size < built.roads.nodes.size

  names = rebuilt.oases.map(it => it.name)
  expect names.size == 9 and names.has("Jackrabbit") and not names.has("Tamarisk")
  expect rebuilt.oases.sum(it => it.charger.plugs.size) == 37
}

fn whereabouts(desert: Desert) -> List<(Int, Int, (Vec2, Vec2)?)> {
  desert.traffic.legs.map(leg => (leg.car.id, leg.car.battery.level, leg.whereabouts()))
}

test "a map that's been rebuilt can be built on, and its traffic goes just as the original's" {
  var original = south_road()
  var rebuilt = Desert(Blueprint(original.network).build(), 0, 1)
  for k in 0..2 {
    edit desert = if k == 0 { original } else { rebuilt }
    desert.run(9 * ticks_per_hour)
    desert.draw_highway([vec2(325, 280), vec2(365, 294)])
    desert.add_plug(vec2(292, 178))
    desert.erase(vec2(120, 198), vec2(120, 180))
    desert.run(5 * ticks_per_hour)
  }

  expect_same_map(rebuilt.network, original.network)
  expect whereabouts(rebuilt) == whereabouts(original) and original.traffic.legs.size > 20
  expect rebuilt.regrets == original.regrets
}
