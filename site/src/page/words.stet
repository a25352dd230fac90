// How times and amounts are written.
import ../rules/clock { ticks_per_day, ticks_per_minute }
import ../world/holiday

pub fn time_of_day(tick: Size) -> Text {
  minute = tick % ticks_per_day / ticks_per_minute
  "{minute / 60}:{(minute % 60).zero_pad(2)}"
}

pub fn day_and_time(tick: Size) -> Text { "{holiday.day_of(tick).title} {time_of_day(tick)}" }

// This rounds up, so that a short wait isn't shown as none.
pub fn duration(seconds: Int) -> Text { minutes(seconds.ceil_div(60)) }

pub fn minutes(count: Int) -> Text {
  if count < 60 { "{count} min" } else { "{count / 60} h {(count % 60).zero_pad(2)}" }
}

// This stands for an average or a longest of nobody.
pub const dash = "–"

pub fn minutes_or_dash(count: Int?) -> Text { minutes(count else return dash) }

pub fn quoted(name: Str) -> Text { "“{name}”" }

expect time_of_day(ticks_per_day + 9 * 600 + 59) == "9:05"
expect [duration(1), duration(3540), duration(7500)] == ["1 min", "59 min", "2 h 05"]
