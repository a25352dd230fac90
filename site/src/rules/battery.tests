import ./clock { tick_seconds }

const capacity = 60 * kilowatt_hour

fn seconds_at_a_plug(from: Percent, to: Percent) -> Int {
  var battery = Battery(capacity, from), seconds = 0
  while battery.percent() < to {
    battery.charge()
    seconds += tick_seconds
  }

  seconds
}

test "a fifth of a battery takes six minutes when it's low, and 25 when it's nearly full" {
  expect seconds_at_a_plug(10, 30) / 60 == 6
  expect seconds_at_a_plug(80, 100) / 60 == 25
}

test "the estimate is within two ticks of the time at a real plug" (from: Percent, to: Percent) {
  estimate = seconds_to_charge(capacity, capacity * from / 100, capacity * to / 100)
  expect (estimate - seconds_at_a_plug(from, to)).abs() <= 2 * tick_seconds
}

test "a battery gives what it has, and no more" {
  var battery = Battery(capacity, 50)
  battery.spend(20 * kilowatt_hour)
  expect battery.level == 10 * kilowatt_hour
  battery.spend(20 * kilowatt_hour)
  expect (battery.level, battery.spent) == (0, 30 * kilowatt_hour)
}
