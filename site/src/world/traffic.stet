// Moves the cars from home, through the oases, to where they're going.
import shading { Vec2 }
import ../land/roads { NodeId }
import ../rules/car { Car }
import ../rules/charger { Charger }
import ../rules/clock { ticks_per_hour }
import ../rules/leg { Leg }
import ./census
import ./driver
import ./network { Network }
import ./oasis { Oasis }
import ./trip { Trouble }

// A car that ran flat, or found no way on and no way home. It waits for a tow truck.
pub data Breakdown { car: Car, at: Vec2, heading: Vec2, towed_at: Size }

const ticks_to_tow = ticks_per_hour

// The cars that are at an oasis are kept by its charger.
pub type Traffic {
  pub readonly legs: List<Leg> = [],
  pub readonly breakdowns: List<Breakdown> = [],
  pub readonly set_out: Size = 0,
  pub readonly arrived: Size = 0,
  pub readonly turned_back: Size = 0,
  pub readonly stranded: Size = 0,
}
  claim every method except [depart] { @set_out == old @set_out }

pub fn Traffic.new() -> Traffic { Traffic {} }

pub fn Traffic.depart(edit self, take car: Car, edit network: Network, now: Size) {
  claim census.gains(car, self, network, old self, old network)
  claim @set_out == old @set_out + 1

  @set_out += 1
  @move_on(car, roads.node_of(car.trip.from), edit network, now)
}

pub fn Traffic.step(edit self, edit network: Network, now: Size) {
  claim census.is_kept(self, network, old self, old network)

  // Every car drives in the wind that's blowing.
  claim before Leg.drive(_, wind) { identical(wind, old network.wind) }

  @breakdowns.retain(breakdown => now < breakdown.towed_at)
  @drive(edit network, now)
  for index in 0..network.oases.size {
    invariant census.is_kept(self, network, old self, old network)

    for plug in 0..network.oases[index].charger.plugs.size {
      if network.charger(index).serve(plug) { @finish_charging(index, plug, edit network, now) }
    }
  }
}

// Cars that reach an oasis in the same tick get their tickets in the order that their legs began.
fn Traffic.drive(edit self, edit network: Network, now: Size) {
  claim census.is_kept(self, network, old self, old network)

  var index = 0
  while index < @legs.size {
    if @drive_leg(index, edit network, now) { index += 1 }
  }
}

// Returns false if the leg has ended, and so left the list.
fn Traffic.drive_leg(edit self, index: Size, edit network: Network, now: Size) -> Bool {
  claim census.is_kept(self, network, old self, old network)

  // Nobody drives past an oasis who'd be left with less than half their reserve.
  claim before Leg.drive(leg, wind) {
    if driver.turning_reached(leg, old network) is not none {
      leg.level_at_end(wind) * 20 >= leg.car.battery.capacity
    }
  }

  if driver.turning_reached(@legs[index], network) is some(node)
      and driver.trouble_ahead(@legs[index], network) is some(trouble) {
    @pull_in(@legs.remove(index).car, node, trouble, edit network, now)
    return false
  }

  match @legs[index].drive(network.wind) {
    :driving => return true
    :arrived => @reach_stop(@legs.remove(index).car, edit network, now)
    :stranded => {
      leg = @legs.remove(index)
      (at, heading) = leg.whereabouts() else panic("it ran flat on some stretch")
      @strand(leg.car, at, heading, now)
    }
  }

  false
}

fn Traffic.reach_stop(edit self, take car: Car, edit network: Network, now: Size) {
  claim census.gains(car, self, network, old self, old network)

  node = car.trip.stages_left()[0].route.to
  car.trip.stage += 1
  if not car.trip.stages_left().is_empty() { return @move_on(car, node, edit network, now) }
  if car.trip.has_turned_back { @turned_back += 1 } else { @arrived += 1 }
}

fn Traffic.pull_in(
  edit self,
  take car: Car,
  node: NodeId,
  trouble: Trouble,
  edit network: Network,
  now: Size,
) {
  claim census.gains(car, self, network, old self, old network)

  car.trip.stage += 1
  @move_on(car, node, edit network, now, trouble: trouble)
}

// For a car that's at a node, and has no plug.
fn Traffic.move_on(
  edit self,
  take car: Car,
  node: NodeId,
  edit network: Network,
  now: Size,
  trouble: Trouble? = none,
) {
  claim census.gains(car, self, network, old self, old network)

  // A charger or the road gets the very car that came, with its whole account.
  claim before Charger.arrive(_, guest, _) { guest.is_untouched_since(car) }
  claim identical(@legs, old @legs)
    or (@legs.last() is some(leg)
      and leg.car.is_untouched_since(car)
      and identical(@legs, old @legs + [leg]))

  match driver.next_move(edit car, node, edit network, now, trouble: trouble) {
    :drive(leg) => @legs.push(leg)
    :charge(goal) => {
      index = network.oasis_by(node) else panic("drivers only charge at an oasis")
      network.charger(index).arrive(car, goal)
    }
    :give_up => @strand_at(car, network.roads.at(node), now)
  }
}

// A driver who turns out to need more keeps the plug.
fn Traffic.finish_charging(edit self, index: Size, plug: Size, edit network: Network, now: Size) {
  claim census.is_kept(self, network, old self, old network)

  site = network.oases[index].site
  var car = network.oases[index].charger.plugs[plug]?.car else panic("a car is ready here")
  match driver.next_move(edit car, site.node, edit network, now, is_plugged_in: true) {
    :charge(goal) => return network.charger(index).change_plans(plug, car.trip, goal)
    :drive(leg) => @legs.push(leg)
    :give_up => @strand_at(car, network.roads.at(site.node), now)
  }

  spec staying = census.guests(network.oases)
  network.charger(index).release(plug)
  prove census.guests(network.oases) == staying - 1
}

// The cars at an oasis that has been erased go on if they can.
pub fn Traffic.evict(edit self, oasis: Oasis, edit network: Network, now: Size) {
  claim census.total(self, network)
    == census.total(old self, old network) + oasis.charger.guest_count()
  claim every later: Car {
    census.becoming(later, self, network)
      <= census.becoming(later, old self, old network) + oasis.charger.count_becoming(later)
  }

  // They're sent on just as they were, and in the order that they came.
  claim before Traffic.move_on(_, car, _, _, _, _) {
    identical(oasis.charger.guests().get(Traffic.move_on.calls.size)?.car, some(car))
  }

  guests = oasis.charger.guests()
  for sent, guest in guests {
    invariant census.total(self, network) == census.total(old self, old network) + sent
    invariant every later: Car {
      census.becoming(later, self, network)
        <= census.becoming(later, old self, old network)
          + guests[..sent].count(it => later.continues(it.car))
    }

    @move_on(guest.car, oasis.site.node, edit network, now)
  }
}

// Several cars may give up at one node, so they pull off in different directions.
fn Traffic.strand_at(edit self, take car: Car, node_at: Vec2, now: Size) {
  heading = shading.direction(F32(car.id % 100) * 2.4)
  @strand(car, node_at + heading * F32(3 + car.id % 7), heading, now)
}

fn Traffic.strand(edit self, take car: Car, at: Vec2, heading: Vec2, now: Size) {
  @stranded += 1
  @breakdowns.push(Breakdown { car, at, heading, towed_at: now + ticks_to_tow })
}
