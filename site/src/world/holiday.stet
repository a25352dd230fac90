// Who wants to travel, and when. The holiday begins on a Friday, and comes around every week.
import random { Rng }
import ../land/towns { Town }
import ../rules/battery { Percent }
import ../rules/car { Model }
import ../rules/clock { ticks_per_day, ticks_per_hour }

// `bustle` scales the day's traffic, and `outbound` is the share of it that's leaving home.
pub table Day | title: Str  | bustle: F64 | outbound: F64 {
  friday      | "Friday"    | 1.0         | 0.85
  saturday    | "Saturday"  | 0.9         | 0.65
  sunday      | "Sunday"    | 1.15        | 0.2
  monday      | "Monday"    | 0.9         | 0.25
  tuesday     | "Tuesday"   | 0.7         | 0.5
  wednesday   | "Wednesday" | 0.7         | 0.5
  thursday    | "Thursday"  | 0.85        | 0.7
}

pub fn day_of(now: Size) -> Day { Day.all[now / ticks_per_day % Day.all.size] }

// How many people think of leaving in each hour of a Friday.
const wishes_by_hour: [F64; 24] = [
  22, 18, 18, 20, 26, 34, 44, 54, 62, 66, 62, 56, 52, 54, 60, 66, 68, 62, 54, 46, 40, 34, 30, 26,
]

// Someone who would like to make a trip, but not if it means more than `patience` seconds in line.
pub data Wish { from: Town, to: Town, model: Model, percent: Percent, patience: Int }

// `crowds` scales the traffic, in percent.
pub fn next_wish(edit rng: Rng, now: Size, crowds: Int) -> Wish? {
  day = day_of(now)
  hourly = wishes_by_hour[now / ticks_per_hour % 24] * day.bustle * F64(crowds) / 100
  if rng.chance(hourly / F64(ticks_per_hour)) { draw_wish(edit rng, day) } else { none }
}

pub data Traveler { leaves_at: Size, wish: Wish }

pub const trial_size = 1000

// The people who make every trial, in the order that they leave. They're spread over a Friday.
pub fn trial_travelers() -> List<Traveler> {
  claim result.size == 1000

  var rng = random.new(0), travelers = List<Traveler>()
  for _ in 0..trial_size {
    hour = rng.weighted(wishes_by_hour) else panic("some hour has weight")
    leaves_at = hour * ticks_per_hour + rng.below(ticks_per_hour)
    travelers.push(Traveler { leaves_at, wish: draw_wish(edit rng, :friday) })
  }

  travelers.sorted_by(it => it.leaves_at)
}

fn draw_wish(edit rng: Rng, day: Day) -> Wish {
  home = pick_town(edit rng, town => town.people)
  away = pick_town(edit rng, town => if town == home { 0 } else { town.appeal })
  (from, to) = if rng.chance(day.outbound) { (home, away) } else { (away, home) }
  model = match rng.below(20) {
    0..=7 => Model.hatchback
    8..=16 => Model.sedan
    else => Model.camper
  }

  Wish { from, to, model, percent: rng.between(70, 100), patience: rng.between(40, 180) * 60 }
}

fn pick_town(edit rng: Rng, weight: fn(Town) -> Int) -> Town {
  Town.all[rng.weighted(Town.all.map(town => F64(weight(town)))) else panic("some town has weight")]
}
