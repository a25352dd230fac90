// The highways, as nodes that are joined by short, straight links. A node never moves, and its id
// is never given to another, so a plan can name one even if it's erased later.
import shading { Vec2 }
import ./stretch { Spot, Stretch }
import ./terrain
import ./towns { Town }

pub type NodeId = Size

pub const most_links = 2000
const spacing: F32 = 5

// The pen lays up to this many links at once, so the last stroke can run a little over the limit.
const most_pieces = 10

// A road that crosses another has a node within 0.71 spacings of one of the other's, so with this
// much pull every crossing becomes a junction.
const pull = spacing * 0.76

// How near a road has to start or end to another, to be joined to it.
const road_reach: F32 = 8

// A road that comes this near to a town's middle goes through it. One that's farther out, but still
// among the houses, gets a side road.
const town_reach: F32 = 12

// Any place on a highway's asphalt is this near to one of its nodes.
const asphalt_reach: F32 = 4

pub data Node { spot: Spot, neighbors: List<NodeId> = [] }

// The first nodes are the towns. `ruins` are the latest links to be erased, whose beds are left for
// the cars that were already on their way.
pub type Roads {
  pub readonly nodes: List<Node>,
  pub readonly link_count: Size = 0,
  pub readonly ruins: List<Stretch> = [],
}

// A highway that's being drawn. `trail` has every node that the tip has been at.
pub type Pen { tip: NodeId, trail: List<NodeId>, pressed_at: Vec2, pointer: Vec2, last_town: Town? }

// A round patch of paving, such as an oasis's, whose way in is from the road at `node`.
pub data Paving { center: Vec2, radius: F32, node: NodeId }

pub fn Roads.new() -> Roads {
  Roads { nodes: Town.all.map(town => Node { spot: Spot(town.at()) }) }
}

// Each link is listed at both of its ends.
pub fn Roads.of(take nodes: List<Node>) -> Roads {
  link_count = nodes.sum(node => node.neighbors.size) / 2
  Roads { nodes, link_count }
}

pub fn node_of(town: Town) -> NodeId { Int(town) }

pub fn Roads.at(self, node: NodeId) -> Vec2 { @nodes[node].spot.at }

pub fn Roads.stretch(self, from: NodeId, to: NodeId) -> Stretch {
  Stretch { from: @nodes[from].spot, to: @nodes[to].spot }
}

// Every link, in one of its two directions.
pub fn Roads.links(self) -> List<Stretch> {
  var links = List<Stretch>()
  for id, node in @nodes {
    for neighbor in node.neighbors {
      if id < neighbor { links.push(@stretch(id, neighbor)) }
    }
  }

  links
}

pub fn Roads.has_road_at(self, node: NodeId) -> Bool { not @nodes[node].neighbors.is_empty() }

// Whether the road at `bed` has been erased, and `node` is on one that lies over it.
pub fn Roads.lies_over(self, node: NodeId, bed: NodeId) -> Bool {
  not @has_road_at(bed) and @has_road_at(node) and @distance(node, @at(bed)) < asphalt_reach
}

// The stretches along a path, or none if part of it has been erased. The first may lead from the
// bed of an erased road to one that lies over it.
pub fn Roads.along(self, path: [NodeId]) -> List<Stretch>? {
  var stretches = List<Stretch>()
  for k in 1..path.size {
    (from, to) = (path[k - 1], path[k])
    if not (@nodes[from].neighbors.has(to) or (k == 1 and @lies_over(to, from))) { return none }
    stretches.push(@stretch(from, to))
  }

  stretches
}

// The nearest node that has a road.
pub fn Roads.nearest(self, at: Vec2, reach: F32) -> NodeId? {
  var best: NodeId? = none, least = reach
  for id, node in @nodes {
    distance = (node.spot.at - at).length()
    if distance < least and @has_road_at(id) { (best, least) = (id, distance) }
  }

  best
}

pub fn Roads.is_full(self) -> Bool { @link_count >= most_links }

// Whether these roads are within the limits, and are joined up as drawn ones always are.
pub fn Roads.is_sound(self) -> Bool {
  @link_count < most_links + most_pieces
    and Town.all.all(town => @nodes.get(node_of(town))?.spot.at == town.at())
    and List.filled_by(@nodes.size, id => @is_sound_at(id)).all(is_sound => is_sound)
}

// Rounding can put a node just off the map, and make a link just longer than the spacing.
fn Roads.is_sound_at(self, id: NodeId) -> Bool {
  neighbors = @nodes[id].neighbors
  @distance(id, terrain.clamp_to_map(@at(id))) < 0.1
    and Set.of(neighbors).size == neighbors.size
    and neighbors.all(
      other => other < @nodes.size
        and other != id
        and @nodes[other].neighbors.has(id)
        and @distance(other, @at(id)) < spacing * 1.1
    )
}

// ## Drawing

pub fn Roads.put_pen_down(edit self, pointer: Vec2) -> Pen {
  at = terrain.clamp_to_map(pointer)
  town = towns.near(at, town_reach)
  start = town.map(node_of) else @nearest(at, road_reach) else @add_node(at)
  Pen { tip: start, trail: [start], pressed_at: at, pointer: at, last_town: town }
}

// The pen trails a link behind the pointer, which smooths out a shaky hand.
pub fn Roads.draw_toward(edit self, edit pen: Pen, pointer: Vec2) {
  pen.pointer = terrain.clamp_to_map(pointer)
  while @step_from(pen.tip, pen.pointer) is some(ahead) {
    if towns.near(ahead, town_reach) is some(town) and pen.last_town != town {
      pen.last_town = town
      @pave(edit pen, node_of(town))
    } else {
      @pave(edit pen, @node_for(ahead, pen.tip))
    }
  }
}

// Crossings are joined as they're drawn. This joins all else that the highway has met, and then
// all that those side roads have.
pub fn Roads.lift_pen(edit self, edit pen: Pen, pavings: [Paving]) {
  ends = [(pen.trail[0], pen.pressed_at), (pen.tip, pen.pointer)]
  loop {
    links_before = @link_count
    @join_towns(edit pen)
    for (end, pointer) in ends { @join_end(edit pen, end, pointer) }
    @join_dead_ends(edit pen)
    for paving in pavings { @join_paving(edit pen, paving, ends) }
    if @link_count == links_before { return }
  }
}

// Draws a whole highway through these points, and joins it to any of the pavings that it's on.
pub fn Roads.draw(edit self, points: [Vec2], pavings: [Paving]) {
  var pen = @put_pen_down(points.first() else return)
  for point in points { @draw_toward(edit pen, point) }
  @lift_pen(edit pen, pavings)
}

// The place that's one link nearer to `target`, unless that's less than a link away or the asphalt
// has run out.
fn Roads.step_from(self, node: NodeId, target: Vec2) -> Vec2? {
  if @distance(node, target) < spacing or @is_full() { return none }
  @at(node) + (target - @at(node)).normalize_or_zero() * spacing
}

// A pen that's tracing a road follows its links, and so doesn't lay a second road on top.
fn Roads.node_for(edit self, at: Vec2, tip: NodeId) -> NodeId {
  onward = @nodes[tip].neighbors.first_where(neighbor => (@at(neighbor) - at).length() < pull)
  onward else @nearest(at, pull) else @add_node(at)
}

fn Roads.add_node(edit self, at: Vec2) -> NodeId {
  @nodes.push(Node { spot: Spot(at) })
  @nodes.size - 1
}

// Takes the pen straight to a node, in links that are no longer than the spacing.
fn Roads.pave(edit self, edit pen: Pen, end: NodeId) {
  if end != pen.tip and not @nodes[pen.tip].neighbors.has(end) {
    (from, to) = (@at(pen.tip), @at(end))
    pieces = ((to - from).length() / spacing - 0.01).ceil().to_int_clamped(1, most_pieces)
    for piece in 1..=pieces {
      next = if piece == pieces { end } else { @add_node(from.mix(to, F32(piece) / F32(pieces))) }
      @link(pen.tip, next)
      pen.move_to(next)
    }
  } else {
    pen.move_to(end)
  }
}

fn Pen.move_to(edit self, node: NodeId) {
  @tip = node
  @trail.push(node)
}

fn Roads.link(edit self, one: NodeId, other: NodeId) {
  @nodes[one].neighbors.push(other)
  @nodes[other].neighbors.push(one)
  @link_count += 1
}

// ## Joining

fn Roads.distance(self, node: NodeId, at: Vec2) -> F32 { (@at(node) - at).length() }

fn Roads.join_towns(edit self, edit pen: Pen) {
  for town in Town.all {
    in_town = pen.trail.filter(node => town.covers(@at(node)))
    @join_all(edit pen, in_town, node_of(town), :toward_hub)
  }
}

// Joins a road's end to the roads and the town that are at `at`, where it was meant to end.
fn Roads.join_end(edit self, edit pen: Pen, end: NodeId, at: Vec2) {
  near = List
    .filled_by(@nodes.size, id => NodeId(id))
    .filter(id => @distance(id, at) < road_reach and @has_road_at(id))
  @join_all(edit pen, near, end, :away_from_hub)
  for town in Town.all.filter(town => town.covers(at)) { @join(edit pen, end, node_of(town)) }
}

fn Roads.join_dead_ends(edit self, edit pen: Pen) {
  for node in 0..@nodes.size {
    is_dead_end = @nodes[node].neighbors.size == 1
    if is_dead_end and pen.trail.any(passed => @distance(passed, @at(node)) < road_reach) {
      @join_end(edit pen, node, @at(node))
    }
  }
}

// Joins the nodes whose asphalt touches the paving, and the ends that were meant to be on it. A
// click that slips has a node but no road, and gets none.
fn Roads.join_paving(edit self, edit pen: Pen, paving: Paving, ends: [(NodeId, Vec2)]) {
  var on_it =
    pen.trail.filter(node => @distance(node, paving.center) < paving.radius + asphalt_reach)
  for (end, pointer) in ends {
    if (pointer - paving.center).length() < paving.radius { on_it.push(end) }
  }

  on_it.retain(node => @has_road_at(node))
  @join_all(edit pen, on_it, paving.node, :toward_hub)
}

// A side road's links are measured out from the end where it starts, so the two ways differ.
type Laying = toward_hub | away_from_hub

// Joins each node to `hub`. The nearest comes first, since joining that mostly joins the others
// too.
fn Roads.join_all(edit self, edit pen: Pen, nodes: [NodeId], hub: NodeId, laying: Laying) {
  for node in nodes.sorted_by(node => (@distance(node, @at(hub)) * 1000).to_int_clamped()) {
    match laying {
      :toward_hub => @join(edit pen, node, hub)
      :away_from_hub => @join(edit pen, hub, node)
    }
  }
}

// Lays a road between two nodes, unless there's a fairly direct one already.
fn Roads.join(edit self, edit pen: Pen, from: NodeId, to: NodeId) {
  if @are_joined_directly(from, to) { return }
  pen.tip = from
  while @step_from(pen.tip, @at(to)) is some(ahead) { @pave(edit pen, @node_for(ahead, pen.tip)) }

  if not @is_full() { @pave(edit pen, to) }
}

// Whether there's a way that's not much longer than a straight line.
fn Roads.are_joined_directly(self, from: NodeId, to: NodeId) -> Bool {
  limit = @distance(from, @at(to)) * 1.5 + spacing
  var driven = Map<NodeId, F32>(), frontier: List<NodeId> = [from]
  driven[from] = 0
  while frontier.pop() is some(node) {
    for next in @nodes[node].neighbors {
      total = driven[node] + @distance(node, @at(next))
      if total < (driven.get(next) else limit) {
        driven[next] = total
        frontier.push(next)
      }
    }
  }

  driven.has(to)
}

// ## Erasing

// Removes the links of every node that's within `reach` of a stroke.
pub fn Roads.erase(edit self, from: Vec2, to: Vec2, reach: F32) {
  for id in 0..@nodes.size {
    if terrain.distance_to_segment(@at(id), from, to) >= reach { continue }
    for neighbor in replace(edit @nodes[id].neighbors, []) {
      @nodes[neighbor].neighbors.retain(other => other != id)
      @link_count -= 1
      @ruins.push(@stretch(id, neighbor))
    }
  }

  @ruins.remove_range(0, max(@ruins.size - most_links, 0))
}
