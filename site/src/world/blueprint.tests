import shading { vec2 }
import ../fixtures/maps { largest_map, south_road }
import ../fixtures/meddling { Stroke, opening_after }
import ../rules/clock { ticks_per_hour }
import ./desert { Desert }
import ./opening

fn oases_of(built: Network) -> List<(Text, Vec2, Vec2, Vec2, Int)> {
  built.oases.map(
    it => (
      copy it.name,
      built.roads.at(it.site.node),
      it.site.center,
      it.site.away,
      it.charger.plugs.size,
    )
  )
}

fn expect_same_map(rebuilt: Network, built: Network) {
  expect rebuilt.roads.links() == built.roads.links()
  expect rebuilt.roads.link_count == built.roads.link_count
  expect rebuilt.wind == built.wind and oases_of(rebuilt) == oases_of(built)
  expect Blueprint(rebuilt) == Blueprint(built)
}

test "a blueprint has the roads, the wind and the oases, but no cars and no erased roads" {
  var desert = south_road()
  desert.run(9 * ticks_per_hour)
  (built, rebuilt) = (desert.network, Blueprint(desert.network).build())
  expect_same_map(rebuilt, built)
  expect built.oases.any(it => it.charger.headcount() > 0) and not built.roads.ruins.is_empty()
  expect rebuilt.oases.all(it => it.charger.headcount() == 0) and rebuilt.roads.ruins.is_empty()
  expect rebuilt.roads.nodes.size < built.roads.nodes.size

  names = rebuilt.oases.map(it => it.name)
  expect names.size == 9 and names.has("Jackrabbit") and not names.has("Tamarisk")
  expect rebuilt.oases.sum(it => it.charger.plugs.size) == 37
}

fn whereabouts(desert: Desert) -> List<(Int, Int, (Vec2, Vec2)?)> {
  desert.traffic.legs.map(leg => (leg.car.id, leg.car.battery.level, leg.whereabouts()))
}

test "a map that's been rebuilt can be built on, and its traffic goes just as the original's" {
  var original = south_road()
  var rebuilt = Desert(Blueprint(original.network).build(), 0, 1)
  for k in 0..2 {
    edit desert = if k == 0 { original } else { rebuilt }
    desert.run(9 * ticks_per_hour)
    desert.draw_highway([vec2(325, 280), vec2(365, 294)])
    desert.add_plug(vec2(292, 178))
    desert.erase(vec2(120, 198), vec2(120, 180))
    desert.run(5 * ticks_per_hour)
  }

  expect_same_map(rebuilt.network, original.network)
  expect whereabouts(rebuilt) == whereabouts(original) and original.traffic.legs.size > 20
  expect rebuilt.regrets == original.regrets
}

fn expect_to_read_back(built: Network) {
  map = read(Blueprint(built).write()) else panic("a map that the tools built is refused")
  expect_same_map(map.build(), built)
}

test "the smallest map, the largest and those between all read back as they were" {
  expect_to_read_back(each(Network(), opening.build(), south_road().network, largest_map()))
}

test "a map reads back whose last stroke ran over the limit to reach a town" {
  var built = Network()
  for row in -1..19 {
    built.draw_highway([vec2(0, F32(125 + row * 9)), vec2(520, F32(125 + row * 9))])
  }

  var pen = built.put_pen_down(vec2(0, 0))
  for x in 0..520 {
    if built.roads.link_count < roads.most_links - 1 {
      built.draw_toward(edit pen, vec2(F32(x), 0))
    }
  }

  built.draw_highway([vec2(306, 42), vec2(290, 42)])
  expect built.roads.link_count > roads.most_links
  expect_to_read_back(built)
}

test "whatever the user builds reads back as it was" (strokes: [Stroke; 16]) {
  set_time_limit(120s)
  expect_to_read_back(opening_after(strokes))
}

test "text that isn't a whole map is refused, and so is an oasis with nine plugs or none" {
  text = Blueprint(opening.build()).write()
  expect read(text) is not none
  for damaged in ["", "null", "\{}", text.first_bytes(text.size - 1)] {
    expect read(damaged) is none
  }

  for plugs in ["9", "0", "-1", "2.5"] {
    expect read(text.replace(`"plugs":7`, `"plugs":` + plugs)) is none
  }
}

type Damage =
  | road_to_nowhere
  | one_way_road
  | road_to_itself
  | doubled_road
  | road_across_the_map
  | node_off_the_map
  | node_with_no_road
  | too_much_road
  | town_moved
  | no_towns
  | wind_cut_short
  | hurricane
  | oasis_nowhere
  | oasis_with_no_road
  | oasis_far_from_its_road
  | oasis_on_another
  | unknown_name
  | name_used_twice

fn Blueprint.join(edit self, one: NodeId, other: NodeId) {
  @waypoints[one].neighbors.push(other)
  @waypoints[other].neighbors.push(one)
}

fn Blueprint.add_road(edit self, from: Vec2) {
  for at in [from, from + 1] { @waypoints.push(Waypoint { at, neighbors: [] }) }
  @join(@waypoints.size - 2, @waypoints.size - 1)
}

test "a map that the tools couldn't have built is refused" {
  var map = Blueprint(opening.build())
  match each(Damage.all) {
    :road_to_nowhere => map.waypoints[20].neighbors.push(map.waypoints.size)
    :one_way_road => _ = map.waypoints[20].neighbors.pop()
    :road_to_itself => map.waypoints[20].neighbors.push(20)
    :doubled_road => map.join(20, 21)
    :road_across_the_map => map.join(0, 5)
    :node_off_the_map => map.add_road(vec2(each(-1, 600, 1e30), 100))
    :node_with_no_road => map.waypoints.push(Waypoint { at: vec2(420, 200), neighbors: [] })
    :too_much_road => for _ in 0..1750 { map.add_road(vec2(100, 100)) }
    :town_moved => map.waypoints[2].at.x += 1
    :no_towns => (map.waypoints, map.plots) = ([], [])
    :wind_cut_short => _ = map.wind.pop()
    :hurricane => map.wind[100] = vec2(60, 60)
    :oasis_nowhere => map.plots[0].node = map.waypoints.size
    :oasis_with_no_road => {
      map.plots[0].node = map.waypoints.size
      map.waypoints.push(Waypoint { at: vec2(420, 200), neighbors: [] })
    }
    :oasis_far_from_its_road => map.plots[0].away = map.plots[0].away * 2
    :oasis_on_another => map.plots.push(Plot { ..map.plots[0], name: "Yucca" })
    :unknown_name => map.plots[0].name = "Atlantis"
    :name_used_twice => map.plots[0].name = copy map.plots[1].name
  }

  expect read(map.write()) is none
}

test "with any one digit changed, a map is refused or else can be driven on" (
  place: u16,
  digit: u8,
) {
  set_time_limit(120s)
  var bytes = Blueprint(opening.build()).write().into_bytes()
  digits = List.filled_by(bytes.size, k => k).filter(k => bytes[k].is_digit())
  bytes[digits[Int(place) % digits.size]] = '0' + digit % 10
  map = read(bytes.utf8_lossy()) else return
  var desert = opening.quiet_morning(map, 1)
  desert.run(ticks_per_hour)
  expect desert.traffic.set_out > 0 and desert.traffic.stranded == 0
}
