// The highways, as nodes that are joined by short, straight links. A node never moves, and its id
// is never given to another, so a plan can name one even if it's erased later.
import shading { Vec2 }
import ./stretch { Spot, Stretch }
import ./terrain
import ./towns { Town }

pub type NodeId = Size

pub const most_links = 2000
const spacing: F32 = 5

// A road that crosses another has a node within 0.71 spacings of one of the other's, so with this
// much pull every crossing becomes a junction.
const pull = spacing * 0.76

// How near a road has to start or end to another road or a town, to be joined to it.
const road_reach: F32 = 8
const town_reach: F32 = 12

pub data Node { spot: Spot, neighbors: List<NodeId> = [] }

// The first nodes are the towns. `ruins` are the latest links to be erased, whose beds are left for
// the cars that were already on their way.
pub type Roads {
  pub readonly nodes: List<Node>,
  pub readonly link_count: Size = 0,
  pub readonly ruins: List<Stretch> = [],
}

// A highway that's being drawn. Its own nodes are those from `first_new` on.
pub type Pen { tip: NodeId, first_new: NodeId, last_town: Town? }

pub fn Roads.new() -> Roads {
  Roads { nodes: Town.all.map(town => Node { spot: Spot(town.at()) }) }
}

pub fn node_of(town: Town) -> NodeId { Int(town) }

pub fn Roads.at(self, node: NodeId) -> Vec2 { @nodes[node].spot.at }

pub fn Roads.stretch(self, from: NodeId, to: NodeId) -> Stretch {
  Stretch { from: @nodes[from].spot, to: @nodes[to].spot }
}

// Every link, in one of its two directions.
pub fn Roads.links(self) -> List<Stretch> {
  var links = List<Stretch>()
  for id, node in @nodes {
    for neighbor in node.neighbors {
      if id < neighbor { links.push(@stretch(id, neighbor)) }
    }
  }

  links
}

// The stretches along a path, or none if part of it has been erased.
pub fn Roads.along(self, path: [NodeId]) -> List<Stretch>? {
  var stretches = List<Stretch>()
  for k in 1..path.size {
    if not @nodes[path[k - 1]].neighbors.has(path[k]) { return none }
    stretches.push(@stretch(path[k - 1], path[k]))
  }

  stretches
}

// The nearest node that has a road, among those that are older than `before`.
pub fn Roads.nearest(self, at: Vec2, reach: F32, before: Int = Int.max_value()) -> NodeId? {
  var best: NodeId? = none, least = reach
  for id, node in @nodes {
    distance = (node.spot.at - at).length()
    if distance < least and id < before and not node.neighbors.is_empty() {
      (best, least) = (id, distance)
    }
  }

  best
}

pub fn Roads.is_full(self) -> Bool { @link_count >= most_links }

// ## Drawing

pub fn Roads.put_pen_down(edit self, at: Vec2) -> Pen {
  first_new = @nodes.size
  town = towns.near(at, town_reach)
  start = town.map(node_of) else @nearest(at, road_reach) else @add_node(terrain.clamp_to_map(at))
  Pen { tip: start, first_new, last_town: town }
}

// The pen trails a link behind the pointer, which smooths out a shaky hand.
pub fn Roads.draw_toward(edit self, edit pen: Pen, pointer: Vec2) {
  target = terrain.clamp_to_map(pointer)
  while (target - @at(pen.tip)).length() >= spacing and not @is_full() {
    ahead = @at(pen.tip) + (target - @at(pen.tip)).normalize_or_zero() * spacing
    if towns.near(ahead, town_reach) is some(town) and pen.last_town != town {
      pen.last_town = town
      @pave(edit pen, node_of(town))
    } else {
      @pave(edit pen, @node_for(ahead, pen.tip))
    }
  }
}

pub fn Roads.lift_pen(edit self, edit pen: Pen) {
  if @is_full() or pen.tip < pen.first_new or @nodes[pen.tip].neighbors.is_empty() { return }
  if @nodes[pen.tip].neighbors.any(neighbor => neighbor < pen.first_new) { return }
  if @nearest(@at(pen.tip), road_reach, before: pen.first_new) is some(node) {
    @pave(edit pen, node)
  }
}

// Draws a whole highway through these points.
pub fn Roads.draw(edit self, points: [Vec2]) {
  var pen = @put_pen_down(points.first() else return)
  for point in points { @draw_toward(edit pen, point) }
  @lift_pen(edit pen)
}

// A pen that's tracing a road follows its links, and so doesn't lay a second road on top.
fn Roads.node_for(edit self, at: Vec2, tip: NodeId) -> NodeId {
  onward = @nodes[tip].neighbors.first_where(neighbor => (@at(neighbor) - at).length() < pull)
  onward else @nearest(at, pull) else @add_node(at)
}

fn Roads.add_node(edit self, at: Vec2) -> NodeId {
  @nodes.push(Node { spot: Spot(at) })
  @nodes.size - 1
}

// Takes the pen straight to a node, in links that are no longer than the spacing.
fn Roads.pave(edit self, edit pen: Pen, end: NodeId) {
  if end != pen.tip and not @nodes[pen.tip].neighbors.has(end) {
    (from, to) = (@at(pen.tip), @at(end))
    pieces = ((to - from).length() / spacing - 0.01).ceil().to_int_clamped(1, 10)
    for piece in 1..=pieces {
      next = if piece == pieces { end } else { @add_node(from.mix(to, F32(piece) / F32(pieces))) }
      @link(pen.tip, next)
      pen.tip = next
    }
  }

  pen.tip = end
}

fn Roads.link(edit self, one: NodeId, other: NodeId) {
  @nodes[one].neighbors.push(other)
  @nodes[other].neighbors.push(one)
  @link_count += 1
}

// ## Erasing

// Removes the links of every node that's within `reach` of a stroke.
pub fn Roads.erase(edit self, from: Vec2, to: Vec2, reach: F32) {
  for id in 0..@nodes.size {
    if (terrain.nearest_on_segment(@at(id), from, to) - @at(id)).length() >= reach { continue }
    for neighbor in replace(edit @nodes[id].neighbors, []) {
      @nodes[neighbor].neighbors.retain(other => other != id)
      @link_count -= 1
      @ruins.push(@stretch(id, neighbor))
    }
  }

  @ruins.remove_range(0, max(@ruins.size - most_links, 0))
}
