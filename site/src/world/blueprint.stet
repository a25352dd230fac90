// A map as it's saved and tried: its roads, its wind and its oases, with no cars and no ruins.
import json { Json }
import shading { Vec2 }
import ../land/roads { Node, NodeId, Roads }
import ../land/stretch { Spot }
import ../land/towns { Town }
import ../land/wind { Wind }
import ../rules/charger { Charger, PlugCount }
import ./census
import ./network { Network }
import ./oasis { Oasis, Site }

// Two of these are equal unless a road, an oasis, a plug or the wind differs.
pub type Blueprint { waypoints: List<Waypoint>, wind: List<Vec2>, plots: List<Plot> }

Blueprint is Json { is_saved = true }

// A town, or a node that has a road.
data Waypoint { at: Vec2, neighbors: List<NodeId> }

data Plot { name: Text, node: NodeId, away: Vec2, plugs: PlugCount }

// The nodes of erased roads are left out. The rest stay in order, as do their neighbors and the
// oases, since that settles the ties between routes and between cars.
pub fn Blueprint.new(built: Network) -> Blueprint {
  var kept = List<NodeId>(), new_ids = List<NodeId>()
  for id in 0..built.roads.nodes.size {
    new_ids.push(kept.size)
    if id < Town.all.size or built.roads.has_road_at(id) { kept.push(id) }
  }

  Blueprint {
    waypoints: kept.map(id => Waypoint {
      at: built.roads.at(id),
      neighbors: built.roads.nodes[id].neighbors.map(neighbor => new_ids[neighbor]),
    }),
    wind: built.wind.samples,
    plots: built.oases.map(it => Plot {
      name: it.name,
      node: new_ids[it.site.node],
      away: it.site.away,
      plugs: it.charger.plugs.size,
    }),
  }
}

pub fn Blueprint.build(self) -> Network {
  claim census.guests(result.oases) == 0

  highways = @lay_roads()
  oases: List<Oasis> = @plots.map(plot => Oasis {
    name: plot.name,
    site: Site(plot.node, plot.away, highways),
    charger: Charger(plot.plugs),
  })

  Network.of(highways, Wind.of(@wind), oases)
}

fn Blueprint.lay_roads(self) -> Roads {
  Roads.of(@waypoints.map(it => Node { spot: Spot(it.at), neighbors: it.neighbors }))
}

// ## As text

pub fn Blueprint.write(self) -> Text { json.encode(self) }

// This is none if the text is damaged, or has something that the tools couldn't have built.
pub fn read(text: Str) -> Blueprint? {
  // No road or oasis is at a place that isn't in the map, and no oasis has too many plugs.
  claim if result is some(map) {
    every waypoint in map.waypoints {
      every other in waypoint.neighbors { other < map.waypoints.size }
    } and every plot in map.plots { plot.node < map.waypoints.size and 1 <= plot.plugs <= 8 }
  }

  map = try json.try_decode<Blueprint>(text)
  if map.is_sound() { map } else { none }
}

fn Blueprint.is_sound(self) -> Bool {
  can_be_built = @lay_roads().is_sound()
    and wind.are_sound(@wind)
    and @plots.all(plot => plot.node < @waypoints.size)
  if not can_be_built { return false }

  built = @build()
  for earlier, it in built.oases {
    if not it.is_sound(built.roads, built.oases[..earlier]) { return false }
  }

  Blueprint(built) == self
}
