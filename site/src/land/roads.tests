import shading { vec2 }

fn are_connected(roads: Roads, one: Vec2, other: Vec2) -> Bool {
  start = roads.nearest(one, road_reach) else return false
  end = roads.nearest(other, road_reach) else return false
  var seen = Set.of([start]), frontier: List<NodeId> = [start]
  while frontier.pop() is some(node) {
    for neighbor in roads.nodes[node].neighbors {
      if not seen.has(neighbor) {
        seen.add(neighbor)
        frontier.push(neighbor)
      }
    }
  }

  seen.has(end)
}

const west = vec2(120, 160)
const east = vec2(400, 160)

fn one_highway() -> Roads {
  var roads = Roads()
  roads.draw([west, east], [])
  roads
}

test "a road that crosses another at any angle makes a junction" (shift: u8, turn: u8) {
  var roads = one_highway()
  crossing = vec2(250 + F32(shift) / 20, 160)
  arm = shading.direction(0.2 + F32(turn) / 255 * 2.7) * (70 + F32(shift % 7) * 0.7)
  roads.draw([crossing - arm, crossing + arm], [])
  expect are_connected(roads, crossing - arm, west) and are_connected(roads, crossing + arm, east)
}

test "roads that stay apart aren't joined, but one that stops just short is" {
  var roads = one_highway()
  roads.draw([vec2(200, 100), vec2(200, 145)], [])
  roads.draw([vec2(300, 99), vec2(300, 155)], [])
  expect not are_connected(roads, vec2(200, 100), west)
  expect are_connected(roads, vec2(300, 99), west)
}

test "a road that grazes a town goes through its middle" {
  var roads = Roads()
  roads.draw([vec2(200, 50), vec2(380, 50)], [])
  expect roads.nodes[node_of(:juniper)].neighbors.size == 2
}

test "a road that ends among a town's houses is joined to it" {
  var roads = Roads()
  roads.draw([Town.santa_brisa.at(), Town.last_chance.at() - vec2(0, F32(each(8..15)))], [])
  expect are_connected(roads, Town.santa_brisa.at(), Town.last_chance.at())
}

test "a road that was erased inside a town can be mended" {
  var roads = Roads()
  (town, outside) = (Town.santa_brisa.at(), Town.santa_brisa.at() + vec2(101, 0))
  roads.draw([town, outside], [])
  roads.erase(town, town, 7)
  roads.draw([town + vec2(9.5, 0), town], [])
  expect are_connected(roads, town, outside)
}

test "the smallest gap that the eraser leaves can be mended" {
  var roads = one_highway()
  roads.erase(vec2(250, 166), vec2(250, 166), 7)
  roads.draw([vec2(245, 160), vec2(254, 160)], [])
  expect are_connected(roads, west, east)
}

test "a road that's drawn over a dead end is joined to it" {
  var roads = Roads()
  roads.draw([vec2(302.5, 97), vec2(302.5, 158)], [])
  roads.draw([west, east], [])
  expect are_connected(roads, vec2(302.5, 97), west)
}

test "tracing over a road adds nothing" {
  var roads = one_highway()
  roads.draw([east + vec2(0, 2), west - vec2(0, 2)], [])
  expect roads.link_count == one_highway().link_count
}

test "erasing cuts a road in two, and closes the paths that used it" {
  var roads = one_highway()
  path: List<NodeId> = List.filled_by(40, k => Town.all.size + k)
  expect roads.along(path)?.size == 39
  roads.erase(vec2(250, 100), vec2(250, 200), 6)
  expect not are_connected(roads, west, east)
  expect roads.along(path) is none
}

data Scribble { points: List<(u8, u8)>, erases: Bool }

test "any scribble leaves short two-way links on the map" (strokes: List<Scribble>) {
  var roads = Roads()
  for stroke in strokes {
    points = stroke.points.map(((x, y)) => vec2(F32(x) * 2.4 - 40, F32(y) * 1.7 - 40))
    if stroke.erases and points is [from, to, ..] {
      roads.erase(from, to, 6)
    } else {
      roads.draw(points, [])
    }
  }

  expect roads.links().size == roads.link_count <= most_links + 3
  for id, node in roads.nodes {
    expect (terrain.clamp_to_map(node.spot.at) - node.spot.at).length() < 0.01
    for neighbor in node.neighbors {
      expect roads.nodes[neighbor].neighbors.count(other => other == id) == 1
      expect roads.stretch(id, neighbor).meters() <= 5100
    }
  }
}

// Whether the road from one node to another is less than 45 km longer than a straight line.
pub fn is_a_short_drive(roads: Roads, from: NodeId, to: NodeId) -> Bool {
  limit = roads.stretch(from, to).meters() + 45_000
  var meters = Map<NodeId, Int>(), frontier: List<NodeId> = [from]
  meters[from] = 0
  while frontier.pop() is some(node) {
    for neighbor in roads.nodes[node].neighbors {
      total = meters[node] + roads.stretch(node, neighbor).meters()
      if total < (meters.get(neighbor) else limit) {
        meters[neighbor] = total
        frontier.push(neighbor)
      }
    }
  }

  meters.has(to)
}

// A road is drawn 6.2 km wide, so the asphalt of two nodes that are nearer than this runs together.
const road_width: F32 = 6.2

// Draws a highway, and expects all that it's seen to meet to be a short drive from it.
fn draw_and_check_joins(edit roads: Roads, points: [Vec2]) {
  was = copy roads
  roads.draw(points, [])
  paved = List
    .filled_by(roads.nodes.size, id => id)
    .filter(id => not roads.nodes[id].neighbors.is_empty())

  for id in paved.filter(id => id >= was.nodes.size) {
    for town in Town.all {
      if (roads.at(id) - town.at()).length() < town.radius() {
        expect is_a_short_drive(roads, id, node_of(town))
      }
    }

    for other in paved.filter(other => (roads.at(other) - roads.at(id)).length() < road_width) {
      if roads.nodes[id].neighbors.size == 1 or roads.nodes[other].neighbors.size == 1 {
        expect is_a_short_drive(roads, id, other)
      }
    }
  }

  // Whatever was under the pointer, as it was pressed or let go, is joined to the roads around it.
  for end in [points[0], points[points.size - 1]] {
    under = paved.filter(id => (roads.at(id) - end).length() < road_width)
    towns_there = Town.all.filter(town => (town.at() - end).length() < town.radius())
    for id in under {
      expect (under + towns_there.map(node_of)).all(other => is_a_short_drive(roads, id, other))
    }
  }
}

data Doodle { from: (u8, u8), moves: List<(i8, i8)>, erases: Bool }

test "a highway joins the towns and dead ends that it meets, and the roads at its ends" (
  town: Town,
  doodles: [Doodle; 8],
) {
  var roads = Roads()
  for doodle in doodles {
    // These all start within 40 km of one town, so that they often meet.
    offset = vec2(F32(doodle.from.0), F32(doodle.from.1)) / 3.2 - 40
    var points: List<Vec2> = [terrain.clamp_to_map(town.at() + offset)]
    for (x, y) in doodle.moves[..min(doodle.moves.size, 4)] {
      points.push(terrain.clamp_to_map(points[points.size - 1] + vec2(F32(x), F32(y)) / 3))
    }

    if doodle.erases {
      roads.erase(points[0], points[0], 7)
    } else {
      draw_and_check_joins(edit roads, points)
    }
  }
}
