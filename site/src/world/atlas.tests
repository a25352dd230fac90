import random
import shading { vec2 }
import ../rules/leg
import ./survey

const fort = roads.node_of(:fort_ochre)
const juniper = roads.node_of(:juniper)
const flat = roads.node_of(:copper_flat)

// One road goes straight over the western range, and a longer one goes around its end.
fn over_and_around() -> Roads {
  var both = Roads()
  both.draw([vec2(72, 48), vec2(290, 42)], [])
  both.draw([vec2(72, 48), vec2(140, 195), vec2(230, 195), vec2(290, 42)], [])
  both
}

test "a gale on the pass makes the long way around worth knowing too" {
  var gale = Wind()
  calm = Atlas(over_and_around(), gale, [fort, juniper])
  expect calm.routes_from(fort).map(route => route.meters / 1000) == [218]

  gale.paint(vec2(300, 45), vec2(60, 45))
  gale.paint(vec2(100, 195), vec2(260, 195))
  [over, around] =
    Atlas(over_and_around(), gale, [fort, juniper]).routes_from(fort) else panic("two routes")
  expect over.meters < around.meters and around.effort < over.effort
}

test "there's no route to a town that has no road" {
  atlas = Atlas(over_and_around(), Wind(), [fort, juniper, flat])
  expect atlas.routes_from(fort).all(route => route.to == juniper)
  expect atlas.routes_from(flat).is_empty()
}

test "a route's effort is what the leg along it is forecast to take" {
  var gale = Wind()
  gale.paint(vec2(300, 45), vec2(60, 45))
  for route in Atlas(over_and_around(), gale, [fort, juniper]).routes_from(juniper) {
    stretches = over_and_around().along(route.path) else panic("the road is open")
    expect leg.charge_needed(:sedan, stretches, gale) == route.effort * 205 + 6_400_000
  }
}

test "on any map, it has the shortest and the thriftiest way to each place" (seed: u32) {
  set_time_limit(120s)
  var rng = random.new(seed)
  built = survey.any_network(edit rng)
  places = survey.places(built)
  drawn = Atlas(built.roads, built.wind, places)
  for start in rng.sample(places, 4) {
    meters = survey.least_costs(built, start, stretch => stretch.meters())
    efforts = survey.least_costs(built, start, stretch => stretch.effort(built.wind))
    for route in drawn.routes_from(start) { survey.expect_a_true_route(built, start, route) }
    for place in places.filter(it => it != start) {
      routes = drawn.routes_from(start).filter(route => route.to == place)
      expect routes.map(route => route.meters).min() == meters[place]
      expect routes.map(route => route.effort).min() == efforts[place]
    }
  }
}
