// The whole world, with nothing about how it's drawn.
import random { Rng }
import shading { Vec2 }
import ../land/roads
import ../rules/car { Car }
import ./holiday { Wish }
import ./network { Network }
import ./planner { Request }
import ./regrets { Reason, Regret, Regrets }
import ./traffic { Traffic }
import ./trip { Trip }

// `crowds` scales the traffic, in percent.
pub type Desert {
  pub network: Network,
  pub crowds: Int = 100,
  pub readonly traffic: Traffic = Traffic(),
  pub readonly regrets: Regrets = Regrets(),
  pub readonly now: Size,
  rng: Rng,
}

pub fn Desert.new(take network: Network, now: Size, seed: Int) -> Desert {
  Desert { network, now, rng: random.new(seed) }
}

pub fn Desert.run(edit self, ticks: Int) {
  for _ in 0..ticks {
    @now += 1
    @traffic.step(edit @network, @now)
    if holiday.next_wish(edit @rng, @now, @crowds) is some(wish) { @consider(wish) }
  }

  @regrets.forget_old(@now)
}

fn Desert.consider(edit self, wish: Wish) {
  (from, to) = (roads.node_of(wish.from), roads.node_of(wish.to))
  request = Request { model: wish.model, level: wish.model.capacity * wish.percent / 100, from, to }
  plan = @network.plan(request)
    else return @stay_home(wish, if @network.has_road(from, to) { :out_of_range } else { :no_road })

  if plan.waiting() > wish.patience { return @stay_home(wish, :long_lines) }
  trip = Trip { from: wish.from, to: wish.to, plan, planned_at: @now }
  @traffic.depart(Car(@traffic.set_out, wish.model, wish.percent, trip), edit @network, @now)
}

fn Desert.stay_home(edit self, wish: Wish, reason: Reason) {
  @regrets.add(Regret { from: wish.from, to: wish.to, reason, at: @now })
}

pub fn Desert.erase(edit self, from: Vec2, to: Vec2) {
  for removed in @network.erase(from, to) { @traffic.evict(removed, edit @network, @now) }
}
