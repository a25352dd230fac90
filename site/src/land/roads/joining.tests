import shading { vec2 }
import test_tabs { css }
import ../../fixtures/maps { largest_map, one_road, roadside }
import ../../fixtures/places { across_coyote_wells, short_of_coyote_wells, to_coyote_wells }
import ../../fixtures/visitor {
  come_back, open_desert, open_saved, save_map, trial_totals, use_tool,
}
import ../../scene/highways
import ../../world/blueprint { Blueprint }
import ../../world/network { Network }
import ../../world/oasis
import ../../world/opening

// ## Towns, roads and dead ends

test "roads that stay apart aren't joined, but one that stops just short is" {
  var roads = one_highway()
  roads.draw([vec2(200, 100), vec2(200, 145)], [])
  roads.draw([vec2(300, 99), vec2(300, 155)], [])
  expect not are_connected(roads, vec2(200, 100), west)
  expect are_connected(roads, vec2(300, 99), west)
}

test "a road that ends among a town's houses is joined to it" {
  var roads = Roads()
  roads.draw([Town.santa_brisa.at(), Town.last_chance.at() - vec2(0, F32(each(8..15)))], [])
  expect are_connected(roads, Town.santa_brisa.at(), Town.last_chance.at())
}

test "a road that was erased inside a town can be mended" {
  var roads = Roads()
  (town, outside) = (Town.santa_brisa.at(), Town.santa_brisa.at() + vec2(101, 0))
  roads.draw([town, outside], [])
  roads.erase(town, town, 7)
  roads.draw([town + vec2(9.5, 0), town], [])
  expect are_connected(roads, town, outside)
}

test "the smallest gap that the eraser leaves can be mended" {
  var roads = one_highway()
  roads.erase(vec2(250, 166), vec2(250, 166), 7)
  roads.draw([vec2(245, 160), vec2(254, 160)], [])
  expect are_connected(roads, west, east)
}

test "a road that's drawn over a dead end is joined to it" {
  var roads = Roads()
  roads.draw([vec2(302.5, 97), vec2(302.5, 158)], [])
  roads.draw([west, east], [])
  expect are_connected(roads, vec2(302.5, 97), west)
}

// Whether the road from one node to another is less than 45 km longer than a straight line.
fn is_a_short_drive(roads: Roads, from: NodeId, to: NodeId) -> Bool {
  limit = roads.stretch(from, to).meters() + 45_000
  var meters = Map<NodeId, Int>(), frontier: List<NodeId> = [from]
  meters[from] = 0
  while frontier.pop() is some(node) {
    for neighbor in roads.nodes[node].neighbors {
      total = meters[node] + roads.stretch(node, neighbor).meters()
      if total < (meters.get(neighbor) else limit) {
        meters[neighbor] = total
        frontier.push(neighbor)
      }
    }
  }

  meters.has(to)
}

// A road is drawn 6.2 km wide, so the asphalt of two nodes that are nearer than this runs together.
const road_width: F32 = 6.2

// Draws a highway, and expects all that it's seen to meet to be a short drive from it.
fn draw_and_check_joins(edit roads: Roads, points: [Vec2]) {
  was = copy roads
  roads.draw(points, [])
  paved = List
    .filled_by(roads.nodes.size, id => id)
    .filter(id => not roads.nodes[id].neighbors.is_empty())

  for id in paved.filter(id => id >= was.nodes.size) {
    for town in Town.all {
      if (roads.at(id) - town.at()).length() < town.radius() {
        expect is_a_short_drive(roads, id, node_of(town))
      }
    }

    for other in paved.filter(other => (roads.at(other) - roads.at(id)).length() < road_width) {
      if roads.nodes[id].neighbors.size == 1 or roads.nodes[other].neighbors.size == 1 {
        expect is_a_short_drive(roads, id, other)
      }
    }
  }

  // Whatever was under the pointer, as it was pressed or let go, is joined to the roads around it.
  for end in [points[0], points[points.size - 1]] {
    under = paved.filter(id => (roads.at(id) - end).length() < road_width)
    towns_there = Town.all.filter(town => (town.at() - end).length() < town.radius())
    for id in under {
      expect (under + towns_there.map(node_of)).all(other => is_a_short_drive(roads, id, other))
    }
  }
}

data Doodle { from: (u8, u8), moves: List<(i8, i8)>, erases: Bool }

test "a highway joins the towns and dead ends that it meets, and the roads at its ends" (
  town: Town,
  doodles: [Doodle; 8],
) {
  var roads = Roads()
  for doodle in doodles {
    // These all start within 40 km of one town, so that they often meet.
    offset = vec2(F32(doodle.from.0), F32(doodle.from.1)) / 3.2 - 40
    var points: List<Vec2> = [terrain.clamp_to_map(town.at() + offset)]
    for (x, y) in doodle.moves[..min(doodle.moves.size, 4)] {
      points.push(terrain.clamp_to_map(points[points.size - 1] + vec2(F32(x), F32(y)) / 3))
    }

    if doodle.erases {
      roads.erase(points[0], points[0], 7)
    } else {
      draw_and_check_joins(edit roads, points)
    }
  }
}

// ## Oases

fn Network.leads_to_the_coast(edit self) -> Bool {
  @has_road(node_of(:last_chance), node_of(:santa_brisa))
}

test "a highway that starts on, ends on or crosses the paving of Coyote Wells joins the main road" {
  var built = opening.holiday_under_way(1).network
  oases = copy built.oases
  points: List<Vec2> = each(to_coyote_wells, to_coyote_wells.reversed(), across_coyote_wells)
  built.draw_highway(points)
  expect built.leads_to_the_coast()
  expect built.oases == oases and oases[0].charger.headcount() > 0
}

test "a highway that stops well short of an oasis isn't joined to it" {
  var built = opening.build()
  built.draw_highway(short_of_coyote_wells)
  expect not built.leads_to_the_coast()
}

// Draws a highway, and expects it to lead to each oasis that the picture shows it on.
fn draw_and_check_oases(edit built: Network, points: [Vec2]) {
  was = copy built
  built.draw_highway(points)
  expect built.oases == was.oases

  laid = List
    .filled_by(built.roads.nodes.size, id => NodeId(id))
    .filter(id => id >= was.roads.nodes.size and built.roads.has_road_at(id))
  for site in built.oases.map(it => it.site) {
    for id in laid {
      is_touching = built.roads.nodes[id].neighbors.any(other => {
        nearest = terrain.nearest_on_segment(site.center, built.roads.at(id), built.roads.at(other))
        (nearest - site.center).length() < oasis.radius + highways.half_width
      })

      if is_touching { expect is_a_short_drive(built.roads, id, site.node) }
    }

    // The asphalt can stop a link short of the pointer.
    for end in [points[0], points[points.size - 1]] {
      if (end - site.center).length() < oasis.radius {
        under = laid.filter(id => (built.roads.at(id) - end).length() < 5)
        expect under.all(id => is_a_short_drive(built.roads, id, site.node))
      }
    }
  }
}

test "whatever highways are drawn about an oasis, each that's on its paving leads to it" (
  which: u8,
  strokes: [[(u8, u8); 3]; 3],
) {
  set_time_limit(120s)
  var built = opening.build()
  pond = built.oases[which % 9].site.center
  for stroke in strokes {
    points = stroke.map(((x, y)) => pond + vec2(F32(x), F32(y)) / 3.2 - 40)
    draw_and_check_oases(edit built, points)
  }

  expect blueprint.read(Blueprint(built).write()) == Blueprint(built)
}

test "from any side, a highway that's let go just inside an oasis's curb leads to it" {
  first = opening.build()
  for built_oasis in first.oases {
    for turn in 0..12 {
      var built = copy first
      (pond, outward) = (built_oasis.site.center, shading.direction(F32(turn) * 0.5236))
      draw_and_check_oases(edit built, [pond + outward * 45.5, pond + outward * 10.9])
    }
  }
}

test "a click that slips on an oasis lays no road, and nor does tracing the road that it stands by" {
  var built = one_road()
  built.add_plug(roadside)
  (map, site) = (Blueprint(built), built.oases[0].site)
  built.draw_highway([site.center, site.center + site.away * 3])
  built.draw_highway([vec2(422, 170), vec2(428, 230)])
  expect Blueprint(built) == map
}

test "no oasis is joined once the asphalt has run out" {
  var built = largest_map()
  map = Blueprint(built)
  for pond in built.oases.map(it => it.site.center) { built.draw_highway([pond, pond + 30]) }
  expect Blueprint(built) == map
}

test "a map that was saved with a highway ending in a pond opens unjoined, until that's drawn over" {
  (first, points) = (opening.build(), to_coyote_wells)
  var unjoined = first.roads
  unjoined.draw(points, [])
  saved = Blueprint(Network.of(unjoined, first.wind, first.oases))
  var built = blueprint.read(saved.write())?.build() else panic("it opens")
  expect Blueprint(built) == saved and not built.leads_to_the_coast()
  built.draw_highway([points[1].mix(points[2], 0.8), points[2]])
  expect built.leads_to_the_coast()
}

// ## Oases, as the page shows them

test "a highway to the pond of Coyote Wells gives Last Chance a road, which is saved with the map"
    with test_tabs {
  set_time_limit(480s)
  tab = open_desert()
  before = tab.texts(css(".sign, .tally"))
  use_tool(tab, "Highway", each(to_coyote_wells.reversed(), to_coyote_wells))
  expect tab.texts(css(".sign, .tally")) == before
  totals = trial_totals(tab)
  expect totals[1..3] == ["9", "39"] and totals[4] == "0"
  expect tab.has_text(css(".hint"), "oases")

  save_map(tab, "Joined")
  come_back(tab)
  open_saved(tab, "Joined")
  expect trial_totals(tab) == totals
}

test "a highway across an oasis's paving is joined, and one that stops well short isn't"
    with test_tabs {
  set_time_limit(480s)
  tab = open_desert()
  use_tool(tab, "Highway", across_coyote_wells)
  expect trial_totals(tab)[4] == "0"

  come_back(tab)
  use_tool(tab, "Highway", short_of_coyote_wells)
  expect trial_totals(tab)[..5] == ["1,623 km", "9", "39", "750", "127"]
}

test "the side roads to Coyote Wells are laid just so, to the kilometer and the minute"
    with test_tabs {
  set_time_limit(480s)
  tab = open_desert(has_gpu: false)
  use_tool(tab, "Highway", to_coyote_wells)
  expect trial_totals(tab)
    == ["1,663 km", "9", "39", "810", "0", "80", "110", "5 h 25", "48 min", "5 h 18", "118"]

  come_back(tab)
  use_tool(tab, "Highway", across_coyote_wells)
  expect trial_totals(tab)
    == ["1,683 km", "9", "39", "808", "0", "80", "112", "5 h 25", "48 min", "5 h 14", "121"]
}
