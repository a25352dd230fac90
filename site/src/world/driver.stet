// What a driver does at a stop, and when they make one early. Drivers keep to the plan that they
// made at home, however the lines have grown since, and think again only if it's in trouble. If
// there's no way on they turn around, even for a second time, and if there's no way to either town,
// they give up.
import ../land/roads { NodeId }
import ../rules/car { Car }
import ../rules/leg { Leg }
import ./network { Network }
import ./planner { Request }
import ./trip { Trouble }

pub type Move = drive(Leg) | charge(goal: Size) | give_up

// The node that a car has just reached, if an oasis can be turned in at there, short of the leg's
// end.
pub fn turning_reached(leg: Leg, network: Network) -> NodeId? {
  if not leg.is_between_stretches() { return none }
  node = leg.car.trip.stages_left()[0].route.path[leg.entered]
  if network.oasis_by(node) is none { none } else { node }
}

// Why a driver who's at a turning would end the leg there.
pub fn trouble_ahead(leg: Leg, network: Network) -> Trouble? {
  if has_lost_its_oasis(leg, network) { return :oasis_erased }
  if leg.level_at_end(network.wind) * 2 < leg.car.model.reserve() { :wind } else { none }
}

fn has_lost_its_oasis(leg: Leg, network: Network) -> Bool {
  stages = leg.car.trip.stages_left()
  stages.size > 1 and network.oasis_by(stages[0].route.to) is none
}

// `trouble` is why the driver has pulled in, if they hadn't meant to stop here.
pub fn next_move(
  edit car: Car,
  node: NodeId,
  edit network: Network,
  now: Size,
  is_plugged_in: Bool = false,
  trouble: Trouble? = none,
) -> Move {
  // Deciding changes nothing but the driver's plans.
  claim car.is_untouched_since(old car) and network.is_unchanged_since(old network)

  // A leg is for this car, from where it stands along the road in its plan, and is forecast in the
  // wind that's blowing.
  claim if result is :drive(leg) { is_next_leg(leg, car, node, network) }

  may_keep_plan = trouble is none and network.roads.has_road_at(node)
  if may_keep_plan and planned_move(car, node, network) is some(move) { return move }

  if not think_again(edit car, node, edit network, now, is_plugged_in, trouble) {
    car.trip.has_turned_back = not car.trip.has_turned_back
    if not think_again(edit car, node, edit network, now, is_plugged_in, trouble) {
      return :give_up
    }
  }

  planned_move(car, node, network) else panic("a new plan can be begun")
}

spec fn is_next_leg(leg: Leg, car: Car, node: NodeId, network: Network) -> Bool {
  identical(leg.car, car)
    and leg.was_forecast_in(network.wind)
    and car.trip.plan.stages.get(car.trip.stage) is some(stage)
    and stage.route.path.first() == node
    and identical(network.roads.along(stage.route.path), some(leg.stretches))
}

// Returns whether there's still a way.
fn think_again(
  edit car: Car,
  node: NodeId,
  edit network: Network,
  now: Size,
  is_plugged_in: Bool,
  trouble: Trouble?,
) -> Bool {
  request = Request {
    model: car.model,
    level: car.battery.level,
    from: node,
    to: roads.node_of(car.trip.destination()),
    charger_node: network.oasis_by(node).map(index => network.oases[index].site.node),
    is_plugged_in,
  }

  plan = network.plan(request) else return false
  car.trip.replan(plan, now, trouble)
  true
}

// This is none if a road or a charger in the plan has gone, or the wind has risen too far.
fn planned_move(car: Car, node: NodeId, network: Network) -> Move? {
  for stage in car.trip.stages_left() {
    is_last = stage.route.to == roads.node_of(car.trip.destination())
    if not is_last and network.oasis_at(stage.route.to) is none { return none }
    if network.roads.along(stage.route.path) is none { return none }
  }

  next = try car.trip.stages_left().first()
  if car.battery.level < next.leave_with and network.oasis_by(node) is not none {
    return :charge(next.leave_with)
  }

  if next.route.path.first() != node { return none }
  :drive(try Leg.begin(car, try network.roads.along(next.route.path), network.wind))
}
