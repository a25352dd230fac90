// The whole world, with nothing about how it's drawn.
import random { Rng }
import shading { Vec2 }
import ../land/roads { NodeId }
import ../rules/car { Car }
import ./census
import ./diaries { Diaries }
import ./holiday { Wish }
import ./network { Network }
import ./planner { Request }
import ./regrets { Reason, Regret, Regrets }
import ./traffic { Traffic }
import ./trip { Trip }

// `crowds` scales the traffic, in percent.
pub type Desert {
  pub network: Network,
  pub crowds: Int = 100,
  pub readonly traffic: Traffic = Traffic(),
  pub readonly regrets: Regrets = Regrets(),
  pub readonly diaries: Diaries = Diaries(),
  pub readonly now: Size,
  rng: Rng,
}

pub type Status = driving | waiting(at: NodeId, ahead: Size) | charging(at: NodeId) | stranded

// The cars that set out, and are neither on their way nor counted as having ended their trips.
spec fn Desert.lost(self) -> Int { @traffic.set_out - census.total(@traffic, @network) }

pub fn Desert.new(take network: Network, now: Size, seed: Int) -> Desert {
  claim if census.guests(network.oases) == 0 { result.lost() == 0 }

  Desert { network, now, rng: random.new(seed) }
}

pub fn Desert.run(edit self, ticks: Int) {
  claim @lost() == (old self).lost()

  for _ in 0..ticks {
    @now += 1
    @traffic.step(edit @network, @now)
    if holiday.next_wish(edit @rng, @now, @crowds) is some(wish) { @consider(wish) }
    if @now % diaries.ticks_between_entries == 0 { @write_diaries() }
  }

  @regrets.forget_old(@now)
}

// Sends someone on their way, unless they don't dare.
pub fn Desert.consider(edit self, wish: Wish) {
  claim @lost() == (old self).lost()

  // A car leaves home with the next id, and with a new account of the charge that it has.
  claim before Traffic.depart(_, car, _, _) {
    car.id == old @traffic.set_out
      and car.model == wish.model
      and car.battery.level == wish.model.capacity * wish.percent / 100
      and car.battery.gained == 0
      and car.battery.spent == 0
  }

  (from, to) = (roads.node_of(wish.from), roads.node_of(wish.to))
  request = Request { model: wish.model, level: wish.model.capacity * wish.percent / 100, from, to }
  plan = @network.plan(request)
    else return @stay_home(wish, if @network.has_road(from, to) { :out_of_range } else { :no_road })

  if plan.waiting() > wish.patience { return @stay_home(wish, :long_lines) }
  seconds_saved =
    @network.plan(request, step: 100).map(filling_up => filling_up.seconds - plan.seconds)
  trip = Trip { from: wish.from, to: wish.to, plan, planned_at: @now, seconds_saved }
  car = Car(@traffic.set_out, wish.model, wish.percent, trip)
  @diaries.write(car, @now)
  @traffic.depart(car, edit @network, @now)
}

fn Desert.stay_home(edit self, wish: Wish, reason: Reason) {
  @regrets.add(Regret { from: wish.from, to: wish.to, reason, at: @now })
}

pub fn Desert.erase(edit self, from: Vec2, to: Vec2) {
  claim @lost() == (old self).lost()

  removed = @network.erase(from, to)
  for emptied, oasis in removed {
    invariant @lost() == (old self).lost() + census.guests(removed[emptied..])

    @traffic.evict(oasis, edit @network, @now)
  }
}

pub fn Desert.find_car(self, id: Int) -> (Car, Status)? {
  var found: (Car, Status)? = none
  visit_cars(@traffic, @network, (car, status) => if car.id == id { found = (car, status) })
  found
}

fn Desert.write_diaries(edit self) {
  visit_cars(@traffic, @network, (car, _) => @diaries.write(car, @now))
  @diaries.drop_unwritten(@now)
}

fn visit_cars(moving: Traffic, built: Network, visit: fn(Car, Status)) {
  for leg in moving.legs { visit(leg.car, :driving) }
  for breakdown in moving.breakdowns { visit(breakdown.car, :stranded) }
  for oasis in built.oases {
    for ahead, guest in oasis.charger.line { visit(guest.car, :waiting(oasis.site.node, ahead)) }
    for plug in oasis.charger.plugs {
      if plug is some(guest) { visit(guest.car, :charging(oasis.site.node)) }
    }
  }
}
