// The pen, which lays a highway a link at a time, and makes a junction wherever it crosses another.
part of roads

// A road that crosses another has a node within 0.71 spacings of one of the other's, so with this
// much pull every crossing becomes a junction.
const pull = spacing * 0.76

// A road that comes this near to a town's middle goes through it. One that's farther out, but still
// among the houses, gets a side road.
const town_reach: F32 = 12

// A highway that's being drawn. `trail` has every node that the tip has been at.
pub type Pen { tip: NodeId, trail: List<NodeId>, pressed_at: Vec2, pointer: Vec2, last_town: Town? }

pub fn Roads.put_pen_down(edit self, pointer: Vec2) -> Pen {
  at = terrain.clamp_to_map(pointer)
  town = towns.near(at, town_reach)
  start = town.map(node_of) else @nearest(at, road_reach) else @add_node(at)
  Pen { tip: start, trail: [start], pressed_at: at, pointer: at, last_town: town }
}

// The pen trails a link behind the pointer, which smooths out a shaky hand.
pub fn Roads.draw_toward(edit self, edit pen: Pen, pointer: Vec2) {
  pen.pointer = terrain.clamp_to_map(pointer)
  while @step_from(pen.tip, pen.pointer) is some(ahead) {
    if towns.near(ahead, town_reach) is some(town) and pen.last_town != town {
      pen.last_town = town
      @pave(edit pen, node_of(town))
    } else {
      @pave(edit pen, @node_for(ahead, pen.tip))
    }
  }
}

// Draws a whole highway through these points, and joins it to any of the pavings that it's on.
pub fn Roads.draw(edit self, points: [Vec2], pavings: [Paving]) {
  var pen = @put_pen_down(points.first() else return)
  for point in points { @draw_toward(edit pen, point) }
  @lift_pen(edit pen, pavings)
}

// The place that's one link nearer to `target`, unless that's less than a link away or the asphalt
// has run out.
fn Roads.step_from(self, node: NodeId, target: Vec2) -> Vec2? {
  if @distance(node, target) < spacing or @is_full() { return none }
  @at(node) + (target - @at(node)).normalize_or_zero() * spacing
}

// A pen that's tracing a road follows its links, and so doesn't lay a second road on top.
fn Roads.node_for(edit self, at: Vec2, tip: NodeId) -> NodeId {
  onward = @nodes[tip].neighbors.first_where(neighbor => (@at(neighbor) - at).length() < pull)
  onward else @nearest(at, pull) else @add_node(at)
}

// Takes the pen straight to a node, in links that are no longer than the spacing.
fn Roads.pave(edit self, edit pen: Pen, end: NodeId) {
  if end != pen.tip and not @nodes[pen.tip].neighbors.has(end) {
    (from, to) = (@at(pen.tip), @at(end))
    pieces = ((to - from).length() / spacing - 0.01).ceil().to_int_clamped(1, most_pieces)
    for piece in 1..=pieces {
      next = if piece == pieces { end } else { @add_node(from.mix(to, F32(piece) / F32(pieces))) }
      @link(pen.tip, next)
      pen.move_to(next)
    }
  } else {
    pen.move_to(end)
  }
}

fn Pen.move_to(edit self, node: NodeId) {
  @tip = node
  @trail.push(node)
}
