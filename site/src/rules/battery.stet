// A car's battery, and its account of where the charge came from and went. Energy is counted in
// whole milliwatt-hours, so that rounding never loses any.
import ./clock { ticks_per_hour }

pub const kilowatt_hour = 1_000_000

pub type Capacity = Int where kilowatt_hour <= it <= 1000 * kilowatt_hour
pub type Percent = Int where 0 <= it <= 100

pub type Battery {
  pub readonly capacity: Capacity,
  pub readonly level: Size,
  pub readonly starting_level: Size,
  pub readonly gained: Size = 0,
  pub readonly spent: Size = 0,
}
  claim @level == @starting_level + @gained - @spent
  claim @level <= @capacity

pub fn Battery.new(capacity: Capacity, percent: Percent) -> Battery {
  claim result.capacity == capacity and result.level == capacity * percent / 100
  claim result.gained == 0 and result.spent == 0

  level = capacity * percent / 100
  Battery { capacity, level, starting_level: level }
}

// This rounds down, so only a full battery is at 100.
pub fn Battery.percent(self) -> Percent { @level * 100 / @capacity }

// How quickly a plug fills a battery that's this full, in percent an hour.
pub fn charging_speed(percent: Percent) -> Int {
  claim 25 <= result <= 200

  200 - max(percent - 30, 0) * 5 / 2
}

pub proof fn fuller_is_never_faster(emptier: Percent, fuller: Percent) {
  claim if emptier <= fuller { charging_speed(emptier) >= charging_speed(fuller) }
}

// Spends one tick at a plug.
pub fn Battery.charge(edit self) {
  claim @gained - old @gained == @level - old @level
  claim identical(self, Battery { ..old self, level: @level, gained: @gained })

  // It fills at the curve's speed for the level that it had.
  spec hourly = (old @capacity) * charging_speed((old self).percent())
  claim @level == min(old @level + hourly / (100 * ticks_per_hour), @capacity)

  // However slow the last few percent are, the battery gets there.
  claim @level > old @level or @level == @capacity

  offered = @capacity * charging_speed(@percent()) / (100 * ticks_per_hour)
  taken = min(offered, @capacity - @level)
  @level += taken
  @gained += taken
}

// Gives up `amount`, or all that's left if that's less.
pub fn Battery.spend(edit self, amount: Size) {
  claim @spent == old @spent + min(amount, old @level)
  claim identical(self, Battery { ..old self, level: @level, spent: @spent })

  given = min(amount, @level)
  @level -= given
  @spent += given
}

// How long a plug takes to bring a battery from one level to a higher one. Drivers plan by this,
// and oases post their waits by it.
pub fn seconds_to_charge(capacity: Capacity, from: Size, to: Size) -> Int {
  max(seconds_from_empty(capacity, to) - seconds_from_empty(capacity, from), 0)
}

fn seconds_from_empty(capacity: Capacity, level: Size) -> Int {
  percent = min(level * 100 / capacity, 99)
  beyond = level * 100 - percent * capacity
  (below, above) = (seconds_to_percent[percent], seconds_to_percent[percent + 1])
  below + (above - below) * beyond / capacity
}

const seconds_to_percent: List<Int> = add_up_the_curve()

fn add_up_the_curve() -> List<Int> {
  var totals: List<Int> = [0], milliseconds = 0
  for percent in 0..100 {
    milliseconds += 3_600_000 / charging_speed(percent)
    totals.push(milliseconds / 1000)
  }

  totals
}
