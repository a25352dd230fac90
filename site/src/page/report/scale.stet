// The scale that all the charts of lines in a report share.
import ../../rules/clock { ticks_per_hour }
import ../../trial/findings { Visits }
import ../../world/holiday
import ../words

// The most that a chart has room for.
pub data Scale { cars: Int, hours: Int }

// The top is even, so that the mark halfway up is a whole number of cars.
pub fn Scale.new(oases: [Visits]) -> Scale {
  // Nothing runs off a chart.
  claim every oasis in oases {
    oasis.longest_lines.size <= result.hours
      and every line in oasis.longest_lines { line <= result.cars }
  }

  longest = oases.map(it => it.longest_lines.max() else 0).max() else 0
  step = if longest <= 10 { 2 } else { 10 }
  Scale {
    cars: max(longest.ceil_div(step), 1) * step,
    hours: max(oases.map(it => it.longest_lines.size).max() else 0, 1),
  }
}

pub fn Scale.car_marks(self) -> [Int; 3] { [0, @cars / 2, @cars] }

// These fall on the same times each day, and are few enough to read.
pub fn Scale.hour_marks(self) -> List<Size> {
  apart = [1, 3, 6, 12].first_where(it => @hours < it * 7) else (@hours / (24 * 7) + 1) * 24
  List.filled_by(@hours / apart + 1, k => k * apart)
}

// A midnight is marked with the day that it begins.
pub fn mark_of(hour: Size) -> Text {
  tick = hour * ticks_per_hour
  if hour % 24 == 0 { holiday.day_of(tick).title.first_bytes(3) } else { words.time_of_day(tick) }
}

expect Scale([]) == Scale { cars: 2, hours: 1 }

expect Scale { cars: 2, hours: 33 }.hour_marks().map(mark_of)
  == ["Fri", "6:00", "12:00", "18:00", "Sat", "6:00"]

test "however long a trial is, it has two to seven marks" {
  scale = Scale { cars: 2, hours: each(1..400) }
  expect 2 <= scale.hour_marks().size <= 7 and scale.hour_marks().all(it => it <= scale.hours)
}
