// The whole world, with nothing about how it's drawn.
import random { Rng }
import shading { Vec2 }
import ../land/roads { NodeId, Pen }
import ../rules/car { Car }
import ./census
import ./diaries { Diaries }
import ./holiday { Wish }
import ./network { Network }
import ./planner { Request }
import ./regrets { Reason, Regret, Regrets }
import ./traffic { Traffic }
import ./trip { Trip }

// `crowds` scales the traffic, in percent.
pub type Desert {
  pub readonly network: Network,
  pub crowds: Int = 100,
  pub readonly traffic: Traffic = Traffic(),
  pub readonly regrets: Regrets = Regrets(),
  pub readonly diaries: Diaries = Diaries(),
  pub readonly now: Size,
  rng: Rng,
}
  // Every car that has set out is on its way, or is counted as having ended its trip.
  claim @traffic.set_out == census.total(@traffic, @network)
  claim every method { @traffic.set_out >= old @traffic.set_out }

pub type Status = driving | waiting(at: NodeId, ahead: Size) | charging(at: NodeId) | stranded

pub fn Desert.new(take network: Network, now: Size, seed: Int) -> Desert {
  proved require census.guests(network.oases) == 0

  Desert { network, now, rng: random.new(seed) }
}

pub fn Desert.run(edit self, ticks: Int) {
  for _ in 0..ticks {
    @move_traffic()
    if holiday.next_wish(edit @rng, @now, @crowds) is some(wish) { @consider(wish) }
    if @now % diaries.ticks_between_entries == 0 { @write_diaries() }
  }

  @regrets.forget_old(@now)
}

// One tick passes, and nobody new thinks of leaving.
pub fn Desert.move_traffic(edit self) {
  claim @traffic.set_out == old @traffic.set_out

  @now += 1
  @traffic.step(edit @network, @now)
}

// Sends someone on their way, or else returns why they don't dare.
pub fn Desert.consider(edit self, wish: Wish) -> ignorable Reason? {
  claim @traffic.set_out == old @traffic.set_out + Int(result is none)

  // A car leaves home with the next id, and with a new account of the charge that it has.
  claim before Traffic.depart(_, car, _, _) {
    car.id == old @traffic.set_out
      and car.model == wish.model
      and car.battery.level == wish.model.capacity * wish.percent / 100
      and car.battery.gained == 0
      and car.battery.spent == 0
  }

  // Nobody leaves on a plan that they couldn't bear.
  claim before Traffic.depart(_, car, _, _) { car.trip.plan.waiting() <= wish.patience }

  (from, to) = (roads.node_of(wish.from), roads.node_of(wish.to))
  var request = Request {
    model: wish.model,
    level: wish.model.capacity * wish.percent / 100,
    from,
    to,
  }

  var plan = @network.plan(request)
    else return @stay_home(wish, if @network.has_road(from, to) { :out_of_range } else { :no_road })

  if plan.waiting() > wish.patience {
    request.patience = wish.patience
    plan = @network.plan(request) else return @stay_home(wish, :long_lines)
  }

  seconds_saved =
    @network.plan(request, step: 100).map(filling_up => filling_up.seconds - plan.seconds)
  trip = Trip { from: wish.from, to: wish.to, plan, planned_at: @now, seconds_saved }
  car = Car(@traffic.set_out, wish.model, wish.percent, trip)
  @diaries.write(car, @now)
  @traffic.depart(car, edit @network, @now)
  none
}

fn Desert.stay_home(edit self, wish: Wish, reason: Reason) -> Reason {
  @regrets.add(Regret { from: wish.from, to: wish.to, reason, at: @now })
  reason
}

// ## Building

pub fn Desert.put_pen_down(edit self, at: Vec2) -> Pen { @network.put_pen_down(at) }

pub fn Desert.draw_toward(edit self, edit pen: Pen, at: Vec2) { @network.draw_toward(edit pen, at) }

pub fn Desert.lift_pen(edit self, edit pen: Pen) { @network.lift_pen(edit pen) }

pub fn Desert.draw_highway(edit self, points: [Vec2]) { @network.draw_highway(points) }

pub fn Desert.add_plug(edit self, at: Vec2) { @network.add_plug(at) }

pub fn Desert.remove_plug(edit self, at: Vec2) {
  claim if fails { identical(self, old self) }
  claim identical(self, Desert { ..old self, network: @network })
  claim census.is_kept(@traffic, @network, old @traffic, old @network)

  @network.remove_plug(at)
}

pub fn Desert.paint_wind(edit self, from: Vec2, to: Vec2) { @network.paint_wind(from, to) }

pub fn Desert.calm_wind(edit self, from: Vec2, to: Vec2) { @network.calm_wind(from, to) }

pub fn Desert.erase(edit self, from: Vec2, to: Vec2) {
  removed = @network.erase(from, to)
  for emptied, oasis in removed {
    invariant @traffic.set_out
      == census.total(@traffic, @network) + census.guests(removed[emptied..])

    @traffic.evict(oasis, edit @network, @now)
  }
}

// ## Looking for cars

pub fn Desert.find_car(self, id: Int) -> (Car, Status)? {
  var found: (Car, Status)? = none
  visit_cars(@traffic, @network, (car, status) => if car.id == id { found = (car, status) })
  found
}

pub fn Desert.car_ids(self) -> Set<Int> {
  var ids = Set<Int>()
  visit_cars(@traffic, @network, (car, _) => ids.add(car.id))
  ids
}

fn Desert.write_diaries(edit self) {
  visit_cars(@traffic, @network, (car, _) => @diaries.write(car, @now))
  @diaries.drop_unwritten(@now)
}

fn visit_cars(moving: Traffic, built: Network, visit: fn(Car, Status)) {
  for leg in moving.legs { visit(leg.car, :driving) }
  for breakdown in moving.breakdowns { visit(breakdown.car, :stranded) }
  for oasis in built.oases {
    for ahead, guest in oasis.charger.line { visit(guest.car, :waiting(oasis.site.node, ahead)) }
    for plug in oasis.charger.plugs {
      if plug is some(guest) { visit(guest.car, :charging(oasis.site.node)) }
    }
  }
}
