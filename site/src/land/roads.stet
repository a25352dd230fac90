// The highways, as nodes that are joined by short, straight links. A node never moves, and its id
// is never given to another, so a plan can name one even if it's erased later. This file has the
// graph, and its parts have the ways to change it.
import shading { Vec2 }
import ./stretch { Spot, Stretch }
import ./terrain
import ./towns { Town }

part roads/pen, roads/joining, roads/eraser

pub type NodeId = Size

pub const most_links = 2000
const spacing: F32 = 5

// The pen lays up to this many links at once, so the last stroke can run a little over the limit.
const most_pieces = 10

// How near a road has to start or end to another, to be joined to it.
const road_reach: F32 = 8

// Any place on a highway's asphalt is this near to one of its nodes.
const asphalt_reach: F32 = 4

pub data Node { spot: Spot, neighbors: List<NodeId> = [] }

// The first nodes are the towns. `ruins` are the latest links to be erased, whose beds are left for
// the cars that were already on their way.
pub type Roads {
  pub readonly nodes: List<Node>,
  pub readonly link_count: Size = 0,
  pub readonly ruins: List<Stretch> = [],
}

pub fn Roads.new() -> Roads {
  Roads { nodes: Town.all.map(town => Node { spot: Spot(town.at()) }) }
}

// Each link is listed at both of its ends.
pub fn Roads.of(take nodes: List<Node>) -> Roads {
  link_count = nodes.sum(node => node.neighbors.size) / 2
  Roads { nodes, link_count }
}

pub fn node_of(town: Town) -> NodeId { Int(town) }

pub fn Roads.at(self, node: NodeId) -> Vec2 { @nodes[node].spot.at }

fn Roads.distance(self, node: NodeId, at: Vec2) -> F32 { (@at(node) - at).length() }

pub fn Roads.stretch(self, from: NodeId, to: NodeId) -> Stretch {
  Stretch { from: @nodes[from].spot, to: @nodes[to].spot }
}

// Every link, in one of its two directions.
pub fn Roads.links(self) -> List<Stretch> {
  var links = List<Stretch>()
  for id, node in @nodes {
    for neighbor in node.neighbors {
      if id < neighbor { links.push(@stretch(id, neighbor)) }
    }
  }

  links
}

pub fn Roads.has_road_at(self, node: NodeId) -> Bool { not @nodes[node].neighbors.is_empty() }

// Whether the road at `bed` has been erased, and `node` is on one that lies over it.
pub fn Roads.lies_over(self, node: NodeId, bed: NodeId) -> Bool {
  not @has_road_at(bed) and @has_road_at(node) and @distance(node, @at(bed)) < asphalt_reach
}

// The stretches along a path, or none if part of it has been erased. The first may lead from the
// bed of an erased road to one that lies over it.
pub fn Roads.along(self, path: [NodeId]) -> List<Stretch>? {
  var stretches = List<Stretch>()
  for k in 1..path.size {
    (from, to) = (path[k - 1], path[k])
    if not (@nodes[from].neighbors.has(to) or (k == 1 and @lies_over(to, from))) { return none }
    stretches.push(@stretch(from, to))
  }

  stretches
}

// The nearest node that has a road.
pub fn Roads.nearest(self, at: Vec2, reach: F32) -> NodeId? {
  var best: NodeId? = none, least = reach
  for id, node in @nodes {
    distance = (node.spot.at - at).length()
    if distance < least and @has_road_at(id) { (best, least) = (id, distance) }
  }

  best
}

pub fn Roads.is_full(self) -> Bool { @link_count >= most_links }

// Whether these roads are within the limits, and are joined up as drawn ones always are.
pub fn Roads.is_sound(self) -> Bool {
  @link_count < most_links + most_pieces
    and Town.all.all(town => @nodes.get(node_of(town))?.spot.at == town.at())
    and List.filled_by(@nodes.size, id => @is_sound_at(id)).all(is_sound => is_sound)
}

// Rounding can put a node just off the map, and make a link just longer than the spacing.
fn Roads.is_sound_at(self, id: NodeId) -> Bool {
  neighbors = @nodes[id].neighbors
  @distance(id, terrain.clamp_to_map(@at(id))) < 0.1
    and Set.of(neighbors).size == neighbors.size
    and neighbors.all(
      other => other < @nodes.size
        and other != id
        and @nodes[other].neighbors.has(id)
        and @distance(other, @at(id)) < spacing * 1.1
    )
}

fn Roads.add_node(edit self, at: Vec2) -> NodeId {
  @nodes.push(Node { spot: Spot(at) })
  @nodes.size - 1
}

fn Roads.link(edit self, one: NodeId, other: NodeId) {
  @nodes[one].neighbors.push(other)
  @nodes[other].neighbors.push(one)
  @link_count += 1
}
