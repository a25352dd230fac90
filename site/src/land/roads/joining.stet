// The side roads that are laid as the pen is lifted. They join a highway to four kinds of thing:
// towns, the roads at its ends, dead ends, and pavings.
part of roads

// A round patch of paving, such as an oasis's, whose way in is from the road at `node`.
pub data Paving { center: Vec2, radius: F32, node: NodeId }

// Crossings are joined as they're drawn. This joins all else that the highway has met, and then
// all that those side roads have.
pub fn Roads.lift_pen(edit self, edit pen: Pen, pavings: [Paving]) {
  ends = [(pen.trail[0], pen.pressed_at), (pen.tip, pen.pointer)]
  loop {
    links_before = @link_count
    @join_towns(edit pen)
    for (end, pointer) in ends { @join_end(edit pen, end, pointer) }
    @join_dead_ends(edit pen)
    for paving in pavings { @join_paving(edit pen, paving, ends) }
    if @link_count == links_before { return }
  }
}

fn Roads.join_towns(edit self, edit pen: Pen) {
  for town in Town.all {
    in_town = pen.trail.filter(node => town.covers(@at(node)))
    @join_all(edit pen, in_town, node_of(town), :toward_hub)
  }
}

// Joins a road's end to the roads and the town that are at `at`, where it was meant to end.
fn Roads.join_end(edit self, edit pen: Pen, end: NodeId, at: Vec2) {
  near = List
    .filled_by(@nodes.size, id => NodeId(id))
    .filter(id => @distance(id, at) < road_reach and @has_road_at(id))
  @join_all(edit pen, near, end, :away_from_hub)
  for town in Town.all.filter(town => town.covers(at)) { @join(edit pen, end, node_of(town)) }
}

fn Roads.join_dead_ends(edit self, edit pen: Pen) {
  for node in 0..@nodes.size {
    is_dead_end = @nodes[node].neighbors.size == 1
    if is_dead_end and pen.trail.any(passed => @distance(passed, @at(node)) < road_reach) {
      @join_end(edit pen, node, @at(node))
    }
  }
}

// Joins the nodes whose asphalt touches the paving, and the ends that were meant to be on it. A
// click that slips has a node but no road, and gets none.
fn Roads.join_paving(edit self, edit pen: Pen, paving: Paving, ends: [(NodeId, Vec2)]) {
  var on_it =
    pen.trail.filter(node => @distance(node, paving.center) < paving.radius + asphalt_reach)
  for (end, pointer) in ends {
    if (pointer - paving.center).length() < paving.radius { on_it.push(end) }
  }

  on_it.retain(node => @has_road_at(node))
  @join_all(edit pen, on_it, paving.node, :toward_hub)
}

// A side road's links are measured out from the end where it starts, so the two ways differ.
type Laying = toward_hub | away_from_hub

// The nearest node is joined to the hub first, since that mostly joins the others too.
fn Roads.join_all(edit self, edit pen: Pen, nodes: [NodeId], hub: NodeId, laying: Laying) {
  for node in nodes.sorted_by(node => (@distance(node, @at(hub)) * 1000).to_int_clamped()) {
    match laying {
      :toward_hub => @join(edit pen, node, hub)
      :away_from_hub => @join(edit pen, hub, node)
    }
  }
}

// Lays a road between two nodes, unless there's a fairly direct one already.
fn Roads.join(edit self, edit pen: Pen, from: NodeId, to: NodeId) {
  if @are_joined_directly(from, to) { return }
  pen.tip = from
  while @step_from(pen.tip, @at(to)) is some(ahead) { @pave(edit pen, @node_for(ahead, pen.tip)) }

  if not @is_full() { @pave(edit pen, to) }
}

// Whether there's a way that's not much longer than a straight line.
fn Roads.are_joined_directly(self, from: NodeId, to: NodeId) -> Bool {
  limit = @distance(from, @at(to)) * 1.5 + spacing
  var driven = Map<NodeId, F32>(), frontier: List<NodeId> = [from]
  driven[from] = 0
  while frontier.pop() is some(node) {
    for next in @nodes[node].neighbors {
      total = driven[node] + @distance(node, @at(next))
      if total < (driven.get(next) else limit) {
        driven[next] = total
        frontier.push(next)
      }
    }
  }

  driven.has(to)
}
