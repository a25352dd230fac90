import shading { vec2 }
import ../../fixtures/places { halfway, tamarisk }
import ../../world/blueprint { Blueprint }
import ../../world/network { Network }
import ../../world/opening

fn bare_session() -> Session { Session(Desert(Network(), 0, 1)) }

fn Session.has_changed_map(self) -> Bool {
  Blueprint(@desert.network) != Blueprint(opening.build())
}

test "a second is six minutes at any frame rate, and nothing while paused" {
  frames = each(30, 60, 144)
  var session = bare_session()
  for _ in 0..frames { session.pass(1 / F64(frames), :normal) }
  session.pass(1, :paused)
  expect session.desert.now == 60
}

test "two strokes make two highways, with nothing between them" {
  var session = bare_session()
  session.obey(:drag(:highway, vec2(100, 200), vec2(126, 200)))
  session.obey(:drag(:highway, vec2(126, 200), vec2(151, 200)))
  session.obey(:lift)
  session.obey(:drag(:highway, vec2(300, 200), vec2(351, 200)))
  expect session.desert.network.roads.link_count == 20
}

test "the user is told when the asphalt runs out" {
  var session = bare_session()
  for row in 0..25 {
    for x in [0, 520] {
      end = vec2(F32(if row % 2 == 0 { x } else { 520 - x }), F32(row * 14))
      session.obey(:drag(:highway, vec2(0, 0), end))
    }
  }

  expect session.obey(:lift) fails Refusal.too_many_roads
}

test "each way of building, painting or erasing counts as changing the map" {
  var session = Session(Desert(opening.build(), 0, 1))
  session.obey(
    each(
      Order.drag(:highway, vec2(90, 310), vec2(130, 310)),
      Order.tap(:charger, vec2(420, 142)),
      Order.tap(:charger, tamarisk),
      Order.tap(:unplug, tamarisk),
      Order.drag(:wind, vec2(90, 310), vec2(130, 310)),
      Order.drag(:calm, vec2(485, 170), vec2(462, 250)),
      Order.tap(:erase, tamarisk),
      Order.drag(:erase, vec2(60, 160), vec2(60, 190)),
    )
  )
  expect session.has_changed_map()
}

test "the traffic doesn't change the map, and nor does a tool that touches nothing" {
  var session = Session(opening.holiday_under_way(1))
  (sand, nearby) = (vec2(90, 310), vec2(92, 310))
  session.pass(10, :normal)
  expect session.obey(:tap(:charger, sand)) fails Refusal.no_site
  expect session.obey(:tap(:unplug, sand)) fails Refusal.no_oasis
  session.obey(:drag(:unplug, tamarisk, halfway))
  for tool in [Tool.highway, :look, :erase, :calm] {
    for order in [Order.tap(tool, sand), :drag(tool, sand, nearby), :lift] { session.obey(order) }
  }

  session.obey(:follow_anyone)
  expect not session.has_changed_map()
}

test "a road that's drawn and then erased leaves the map as it was" {
  var session = Session(Desert(opening.build(), 0, 1))
  (from, to) = (vec2(90, 310), vec2(130, 310))
  for order in [Order.drag(:highway, from, to), :lift, :drag(:erase, from, to)] {
    session.obey(order)
  }

  expect not session.has_changed_map() and not session.desert.network.roads.ruins.is_empty()
}
