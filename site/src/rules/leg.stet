// A drive from one stop to the next. A car moves only while it's in a Leg, and `Leg.begin` is the
// only way to make one, so no other module can send a car out with too little charge.
import shading { Vec2 }
import ../land/stretch { Stretch }
import ../land/wind { Wind }
import ./car { Car, Model }

pub type Progress = driving | arrived | stranded

// `forecasts` has what each stretch was expected to cost as the leg began. A stretch's real cost is
// settled as the car enters it, and is `owed` until it has been paid off a tick at a time. The
// `surprise` is how far the real costs have run over the forecasts so far.
pub type Leg {
  pub readonly car: Car,
  pub readonly stretches: List<Stretch>,
  pub readonly starting_level: Size,
  pub readonly surprise: Int = 0,
  pub readonly entered: Size = 0,
  forecasts: List<Int>,
  owed: Size = 0,
  ticks_left: Size = 0,
}
  claim @entered <= @stretches.size == @forecasts.size
  claim every cost in @forecasts { cost >= 0 }
  claim @ticks_left > 0 or @owed == 0
  // The car set out with enough for the forecast and the reserve.
  claim @starting_level >= @forecasts.sum() + @car.model.reserve()
  // It has paid for every stretch so far, and for nothing else.
  claim @starting_level - @car.battery.level + @owed == @forecasts[..@entered].sum() + @surprise
  // So the reserve is untouched, unless the road has cost more than was forecast.
  claim if @surprise <= 0 { @car.battery.level >= @car.model.reserve() }

// The least that a car has to have in its battery to set out, in the wind that's blowing now.
pub fn charge_needed(model: Model, stretches: [Stretch], wind: Wind) -> Int {
  stretches.sum(stretch => cost_of(stretch, model, wind)) + model.reserve()
}

fn cost_of(stretch: Stretch, model: Model, wind: Wind) -> Size {
  claim result > 0

  stretch.effort(wind) * model.appetite
}

pub fn Leg.begin(car: Car, stretches: [Stretch], wind: Wind) -> Leg? {
  spec forecast = stretches.sum(stretch => stretch.effort(wind) * car.model.appetite)
  claim (result is not none) == (car.battery.level >= forecast + car.battery.capacity / 10)
  claim if result is some(leg) {
    identical(leg.car, car)
      and identical(leg.stretches[..], stretches)
      and leg.starting_level == car.battery.level
      and leg.entered == 0
      and leg.surprise == 0
      and leg.was_forecast_in(wind)
      and leg.level_at_end(wind) >= car.battery.capacity / 10
  }

  if car.battery.level < charge_needed(car.model, stretches, wind) { return none }
  forecasts: List<Int> = stretches.map(stretch => cost_of(stretch, car.model, wind))
  Leg { car, stretches, starting_level: car.battery.level, forecasts }
}

pub spec fn Leg.was_forecast_in(self, wind: Wind) -> Bool {
  every i in 0..@stretches.size { @forecasts[i] == cost_of(@stretches[i], @car.model, wind) }
}

// What the car would have left at the end of the leg, if this wind kept blowing. It's less than
// nothing for one that would run flat.
pub fn Leg.level_at_end(self, wind: Wind) -> Int {
  @car.battery.level - @owed - @stretches[@entered..].sum(it => cost_of(it, @car.model, wind))
}

// Whether the car has just finished one stretch, and has another ahead of it.
pub fn Leg.is_between_stretches(self) -> Bool {
  @ticks_left == 0 and 0 < @entered < @stretches.size
}

// Drives for one tick.
pub fn Leg.drive(edit self, wind: Wind) -> Progress {
  // A car runs flat only if the road has cost it more than its whole reserve over the forecast, and
  // there's no such surprise unless the wind has changed since it left.
  claim if result == :stranded { @surprise > @car.model.reserve() }
  claim if (old self).was_forecast_in(wind) { @surprise == old @surprise }
  claim @forecasts == old @forecasts and identical(@stretches, old @stretches)
  claim if result == :arrived { @entered == @stretches.size and @owed == 0 }
  claim if result == :stranded { @car.battery.level == 0 }

  // A driver who has looked ahead in this wind is right about how the leg will end.
  claim @level_at_end(wind) == (old self).level_at_end(wind)
  claim if result == :stranded { @level_at_end(wind) < 0 }

  // Nothing is gained on the road.
  claim @car.continues(old @car) and @car.battery.gained == old @car.battery.gained
  claim @starting_level == old @starting_level

  if @ticks_left == 0 {
    if @entered == @stretches.size { return :arrived }
    @enter_next_stretch(wind)
  }

  due = @owed / @ticks_left
  paid = min(due, @car.battery.level)
  @car.spend(paid)
  @owed -= paid
  if paid < due { return :stranded }
  @ticks_left -= 1
  :driving
}

fn Leg.enter_next_stretch(edit self, wind: Wind) {
  require @ticks_left == 0 and @entered < @stretches.size

  stretch = @stretches[@entered]
  @owed = cost_of(stretch, @car.model, wind)
  @surprise += @owed - @forecasts[@entered]
  @ticks_left = @car.model.ticks_to_drive(stretch.meters())
  @entered += 1
}

// Where the car is, and which way it faces. That's none for a leg that goes nowhere.
pub fn Leg.whereabouts(self) -> (Vec2, Vec2)? {
  stretch = try @stretches.get(max(@entered - 1, 0))
  share_left = if @entered == 0 {
    1.0
  } else {
    F32(@ticks_left) / F32(@car.model.ticks_to_drive(stretch.meters()))
  }

  (stretch.to.at.mix(stretch.from.at, share_left), stretch.direction())
}
