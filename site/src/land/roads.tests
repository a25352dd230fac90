import shading { vec2 }

fn are_connected(roads: Roads, one: Vec2, other: Vec2) -> Bool {
  start = roads.nearest(one, road_reach) else return false
  end = roads.nearest(other, road_reach) else return false
  var seen = Set.of([start]), frontier: List<NodeId> = [start]
  while frontier.pop() is some(node) {
    for neighbor in roads.nodes[node].neighbors {
      if not seen.has(neighbor) {
        seen.add(neighbor)
        frontier.push(neighbor)
      }
    }
  }

  seen.has(end)
}

const west = vec2(120, 160)
const east = vec2(400, 160)

fn one_highway() -> Roads {
  var roads = Roads()
  roads.draw([west, east], [])
  roads
}

data Scribble { points: List<(u8, u8)>, erases: Bool }

test "any scribble leaves short two-way links on the map" (strokes: List<Scribble>) {
  var roads = Roads()
  for stroke in strokes {
    points = stroke.points.map(((x, y)) => vec2(F32(x) * 2.4 - 40, F32(y) * 1.7 - 40))
    if stroke.erases and points is [from, to, ..] {
      roads.erase(from, to, 6)
    } else {
      roads.draw(points, [])
    }
  }

  expect roads.links().size == roads.link_count <= most_links + 3
  for id, node in roads.nodes {
    expect (terrain.clamp_to_map(node.spot.at) - node.spot.at).length() < 0.01
    for neighbor in node.neighbors {
      expect roads.nodes[neighbor].neighbors.count(other => other == id) == 1
      expect roads.stretch(id, neighbor).meters() <= 5100
    }
  }
}
