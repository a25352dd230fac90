import shading { vec2 }
import ../fixtures/sedans { sedan }
import ../land/stretch { Spot }

// A flat road that runs east, in stretches of five kilometers.
fn road(kilometers: Int) -> List<Stretch> {
  List.filled_by(kilometers / 5, k => Stretch { from: milepost(k * 5), to: milepost(k * 5 + 5) })
}

fn milepost(kilometers: Int) -> Spot { Spot { at: vec2(F32(kilometers), 100), elevation: 0 } }

fn easterly(from: F32, to: F32) -> Wind {
  var gale = Wind()
  gale.paint(vec2(from, 100), vec2(to, 100))
  gale
}

fn drive_to_the_end(edit leg: Leg, wind: Wind) -> Progress {
  loop {
    progress = leg.drive(wind)
    if progress != :driving { return progress }
  }
}

// A sedan takes 20.5 kWh for 100 km, and keeps 6.4 in reserve. That's 42.03% of its battery.
test "a car that could get there still doesn't leave without its reserve" {
  expect Leg.begin(sedan(42), road(100), Wind()) is none
  expect Leg.begin(sedan(43), road(100), Wind()) is not none
}

test "a headwind that's already blowing is in the forecast" {
  expect Leg.begin(sedan(60), road(100), easterly(200, 0)) is none
}

test "in still air a leg costs just what was forecast" {
  var leg = Leg.begin(sedan(43), road(100), Wind()) else panic("it has enough")
  expect drive_to_the_end(edit leg, Wind()) == :arrived
  expect leg.car.battery.spent == 20_500_000
  expect leg.whereabouts() == (vec2(100, 100), vec2(1, 0))
}

test "the reserve carries a car through a short gust that rose after it left" {
  var leg = Leg.begin(sedan(43), road(100), Wind()) else panic("it has enough")
  expect drive_to_the_end(edit leg, easterly(50, 40)) == :arrived
  expect 0 < leg.car.battery.level < leg.car.model.reserve()
}

test "a gale along the whole road strands it short of the end" {
  var leg = Leg.begin(sedan(43), road(100), Wind()) else panic("it has enough")
  expect drive_to_the_end(edit leg, easterly(200, 0)) == :stranded
  expect leg.car.battery.level == 0
  expect leg.whereabouts() is some((at, _)) and 65 < at.x < 80
}

test "a sedan covers about 120 km in an hour" {
  var leg = Leg.begin(sedan(100), road(200), Wind()) else panic("it has enough")
  for _ in 0..600 { _ = leg.drive(Wind()) }
  expect leg.whereabouts() is some((at, _)) and 118 < at.x < 122
}
