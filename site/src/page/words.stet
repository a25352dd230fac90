// How times and amounts are written.
import ../rules/clock { ticks_per_day, ticks_per_minute }

pub fn time_of_day(tick: Size) -> Text {
  minutes = tick % ticks_per_day / ticks_per_minute
  "{minutes / 60}:{(minutes % 60).zero_pad(2)}"
}

// This rounds up, so that a short wait isn't shown as none.
pub fn duration(seconds: Int) -> Text {
  minutes = seconds.ceil_div(60)
  if minutes < 60 { "{minutes} min" } else { "{minutes / 60} h {(minutes % 60).zero_pad(2)}" }
}

pub fn quoted(name: Str) -> Text { "“{name}”" }

expect time_of_day(ticks_per_day + 9 * 600 + 59) == "9:05"
expect [duration(1), duration(3540), duration(7500)] == ["1 min", "59 min", "2 h 05"]
