// Slow, plain answers to what the atlas and the planner work out, for tests to compare them with.
import random { Rng }
import shading { vec2 }
import ../fixtures/sedans { sedan }
import ../land/roads { NodeId }
import ../land/stretch { Stretch }
import ../land/towns { Town }
import ../rules/battery
import ../rules/car { Car }
import ./atlas { Atlas, Route }
import ./network { Network }
import ./opening
import ./planner { Plan, Request }

// Makes one change of the kind that the user or the traffic does.
pub fn disturb(edit built: Network, edit rng: Rng) {
  spots = built.roads.nodes.map(node => node.spot.at)
  (from, to) = (spots[rng.below(spots.size)], spots[rng.below(spots.size)])
  match rng.below(8) {
    0 => built.draw_highway([from, to])
    1 => built.add_plug(from + vec2(5, 5)) catch _ {}
    2 => built.paint_wind(from, to)
    3 => built.calm_wind(from, to)
    4 => _ = built.erase(from, from)
    else => for _ in 0..built.oases.size * 2 {
      goal = 640_000 * rng.between(40, 100)
      built.charger(rng.below(built.oases.size)).arrive(sedan(10), goal)
    }
  }
}

// The opening map over its hills, with other roads, gaps, oases, winds and lines.
pub fn any_network(edit rng: Rng) -> Network {
  var built = opening.build()
  for _ in 0..rng.below(20) { disturb(edit built, edit rng) }
  built
}

pub fn places(built: Network) -> List<NodeId> {
  Town.all.map(roads.node_of) + built.oases.map(it => it.site.node)
}

// Whether the road at `stop` has gone, and `node` is on one that's within 4 km. Nobody stops in a
// town on the way, and nobody leaves one that has no road.
pub fn is_beside(stop: NodeId, node: NodeId, built: Network) -> Bool {
  stop >= Town.all.size
    and built.roads.nodes[stop].neighbors.is_empty()
    and not built.roads.nodes[node].neighbors.is_empty()
    and (built.roads.at(node) - built.roads.at(stop)).length() < 4
}

// The node of the oasis that a car at `stop` can turn in at for nothing.
pub fn turning_at(built: Network, stop: NodeId) -> NodeId? {
  built.oases
    .map(it => it.site.node)
    .first_where(node => node == stop or is_beside(stop, node, built))
}

// The least cost of getting to each node. It goes over every link until nothing gets cheaper.
pub fn least_costs(built: Network, start: NodeId, cost_of: fn(Stretch) -> Int) -> List<Int?> {
  var links = List<(NodeId, NodeId, Int)>()
  for from, node in built.roads.nodes {
    for to in node.neighbors {
      links.push((from, to, cost_of(built.roads.stretch(from, to))))
    }

    if is_beside(start, from, built) {
      links.push((start, from, cost_of(built.roads.stretch(start, from))))
    }
  }

  var least: List<Int?> = List.filled(built.roads.nodes.size, none), has_improved = true
  least[start] = 0
  while replace(edit has_improved, false) {
    links.reverse()
    for (from, to, cost) in links {
      total = (least[from] else continue) + cost
      if total < (least[to] else Int.max_value()) { (least[to], has_improved) = (total, true) }
    }
  }

  least
}

// Every node that a car could get to with its reserve, by filling up at each oasis that it can.
pub fn within_range(built: Network, car: Car, from: NodeId) -> Set<NodeId> {
  var reached = Set<NodeId>(), starts: List<(NodeId, Int)> = [(from, car.battery.level)]
  if turning_at(built, from) is some(node) { starts.push((node, car.model.capacity)) }
  while starts.pop() is some((start, level)) {
    costs = least_costs(built, start, stretch => stretch.effort(built.wind) * car.model.appetite)
    for node, cost in costs {
      has_enough = cost is some(spent) and (level - spent) * 10 >= car.model.capacity
      if reached.has(node) or not (has_enough or node == start) { continue }
      reached.add(node)
      if built.oasis_at(node) is not none { starts.push((node, car.model.capacity)) }
    }
  }

  reached
}

// Tries every route from every stop, and every charge in steps of 5%, until nothing gets quicker.
pub fn least_seconds(built: Network, request: Request) -> Int? {
  var fresh = Atlas(built.roads, built.wind, places(built))
  fresh.include(request.from, built.roads, built.wind)
  model = request.model

  // How soon the car could leave each node with each level, and each amount of its patience used.
  var ready = Map<(NodeId, Int, Int), Int>(), arrivals = List<Int>()
  ready[(request.from, request.level, 0)] = 0
  if request.is_plugged_in {
    try_each_charge(edit ready, request, request.from, request.level, 0, 0)
  } else if turning_at(built, request.from) is some(node) and posted_at(built, node) is some(wait) {
    try_each_charge(edit ready, request, node, request.level, wait, wait + 300)
  }

  waits = Map.of(places(built), node => (node, posted_at(built, node)))
  loop {
    known = copy ready
    for state, seconds in known {
      for route in fresh.routes_from(state.0) {
        left = state.1 - route.effort * model.appetite
        arrives = seconds + route.meters / model.speed
        if left * 10 < model.capacity { continue }
        if route.to == request.to {
          arrivals.push(arrives)
        } else if waits[route.to] is some(wait) {
          try_each_charge(edit ready, request, route.to, left, state.2 + wait, arrives + wait + 300)
        }
      }
    }

    if ready == known { return arrivals.min() }
  }
}

fn try_each_charge(
  edit ready: Map<(NodeId, Int, Int), Int>,
  request: Request,
  node: NodeId,
  level: Int,
  waited: Int,
  hooked_up_at: Int,
) {
  if waited > (request.patience else waited) { return }
  used = if request.patience is none { 0 } else { waited }
  capacity = request.model.capacity
  for percent in 5..=100 by 5 {
    goal = capacity * percent / 100
    if goal <= level { continue }
    seconds = hooked_up_at + battery.seconds_to_charge(capacity, level, goal)
    ready[(node, goal, used)] = min(ready.get((node, goal, used)) else seconds, seconds)
  }
}

// The least that the waits could add up to on a trip from home, by filling up at every stop.
pub fn least_waiting(built: Network, request: Request) -> Int? {
  model = request.model
  var done = Set<NodeId>(), stops: List<(Int, NodeId, Int)> = [(0, request.from, request.level)]
  while stops.filter(stop => not done.has(stop.1)).min() is some((waited, node, level)) {
    done.add(node)
    costs = least_costs(built, node, stretch => stretch.effort(built.wind) * model.appetite)
    for place in places(built) {
      if not (costs[place] is some(spent) and (level - spent) * 10 >= model.capacity) { continue }
      if place == request.to { return waited }
      if posted_at(built, place) is some(wait) {
        stops.push((waited + wait, place, model.capacity))
      }
    }
  }

  none
}

fn posted_at(built: Network, node: NodeId) -> Int? {
  built.oases.first_where(it => it.site.node == node)?.charger.posted_wait()
}

// A route runs along real roads, and has their length and their effort in today's wind.
pub fn expect_a_true_route(built: Network, start: NodeId, route: Route) {
  expect route.path.first() == start and route.path.last() == route.to
  stretches = built.roads.along(route.path) else panic("a route's road is open")
  expect route.meters == stretches.sum(it => it.meters())
  expect route.effort == stretches.sum(it => Int(it.effort(built.wind)))
}

// Follows a plan on paper, to see that it can be done and takes the time that it says.
pub fn expect_a_true_plan(built: Network, request: Request, plan: Plan) {
  model = request.model
  var node = request.from, level: Int = request.level, seconds = 0
  for k, stage in plan.stages {
    var stood: Int? = none
    expect stage.starts_with == level
    if k > 0 or stage.leave_with != level {
      expect level < stage.leave_with <= model.capacity
        and stage.leave_with * 20 % model.capacity == 0
      node = turning_at(built, node) else node
      wait = posted_at(built, node) else panic("a car charges at an oasis")
      if k > 0 or not request.is_plugged_in { (stood, seconds) = (wait, seconds + wait + 300) }
      seconds += battery.seconds_to_charge(model.capacity, level, stage.leave_with)
    }

    expect stage.wait == stood and stage.leaves_at == seconds
    expect_a_true_route(built, node, stage.route)
    (node, level) = (stage.route.to, stage.leave_with - stage.route.effort * model.appetite)
    seconds += stage.route.meters / model.speed
    expect level * 10 >= model.capacity
  }

  expect node == request.to and seconds == plan.seconds
  if request.patience is some(limit) { expect plan.waiting() <= limit }
}
