import shading { vec2 }
import ../../fixtures/maps { one_road, roadside }
import ../../fixtures/places { tamarisk }
import ../../fixtures/roadworks { Roadwork, do_roadworks }
import ../../fixtures/sedans { lone_sedan }
import ../../world/holiday { Wish }

fn two_hatchbacks() -> Desert {
  var desert = Desert(one_road(), 0, 1)
  desert.crowds = 0
  desert.add_plug(roadside)
  for _ in 0..2 {
    desert.consider(Wish {
      from: :lucky_palms,
      to: :lake_mirage,
      model: :hatchback,
      percent: 72,
      patience: 0,
    })
  }

  desert
}

test "the story follows a car through the line and the plug to its end" {
  var desert = two_hatchbacks(), statuses = List<Text>()
  while tell(desert, 1) is some(story) {
    if statuses.last() != story.status { statuses.push(story.status) }
    desert.run(1)
  }

  expect statuses == [
    "A hatchback, driving to Coyote Wells",
    "A hatchback, number 1 in line at Coyote Wells",
    "A hatchback, charging at Coyote Wells",
    "A hatchback, driving to Lake Mirage",
  ]
  desert.run(20)
  expect desert.diaries.of(1).is_empty()
}

test "a story gives the plan, and the battery's account" {
  var desert = two_hatchbacks()
  desert.run(1200)
  story = tell(desert, 0) else panic("it's on its way")
  expect story.title == "Lucky Palms → Lake Mirage"
  expect story.stops == [Stop { text: "Coyote Wells: 16 → 60%, no wait posted", is_done: true }]
  expect story.account == "30.2 + 18.4 gained − 32.6 spent = 16.0 kWh"
  expect story.percent == 38

  // From 60% it takes about 12 minutes to reach 80, and 25 more to reach 100.
  expect story.bargain == "That beats filling right up by 38 min."
}

test "with no line and no change of wind, a car lives its plan" {
  var desert = two_hatchbacks()
  desert.run(1400)
  story = tell(desert, 0) else panic("it's on its way")
  for point in story.planned.filter(it => it.seconds < 1400 * 6) {
    nearby = story.lived.filter(it => (it.seconds - point.seconds).abs() <= 150)
    expect nearby.any(it => (it.percent - point.percent).abs() <= 3)
  }
}

test "a driver who thinks again on reaching an oasis has that stop in the new plan" {
  var desert = two_hatchbacks()
  desert.erase(vec2(429, 252), vec2(429, 252))
  desert.draw_highway([vec2(428, 240), vec2(432, 264)])
  while desert.network.oases[0].charger.headcount() < 2 { desert.run(1) }
  story = tell(desert, 1) else panic("it's on its way")
  expect story.status == "A hatchback, number 1 in line at Coyote Wells"
  expect story.stops == [Stop { text: "Coyote Wells: 16 → 60%, 21 min posted", is_done: false }]
}

test "a stop is still done when the car has run flat beyond it" {
  var desert = two_hatchbacks()
  while desert.traffic.legs.all(leg => leg.car.trip.stage == 0) { desert.run(1) }
  desert.paint_wind(vec2(462, 292), vec2(425, 200))
  while desert.traffic.stranded == 0 { desert.run(1) }
  expect tell(desert, 0)?.stops.map(stop => stop.is_done) == [true]
}

// The sedan has passed Coyote Wells an hour after this.
fn sedan_an_hour_after(meddle: fn(edit Desert)) -> Story {
  var desert = lone_sedan()
  desert.run(100)
  meddle(edit desert)
  expect tell(desert, 0)?.change is none
  desert.run(600)
  tell(desert, 0) else panic("it's on its way")
}

test "the card of a driver who has pulled in has the new plan, and says why" {
  blown = sedan_an_hour_after((edit it) => it.paint_wind(vec2(330, 150), vec2(150, 210)))
  expect blown.change == "Changed plan at Coyote Wells: the wind would have left too little charge."
  expect blown.status == "A sedan, driving to Salt Gate"
  expect blown.stops[0].text.starts_with("Salt Gate: ") and blown.bargain is none

  erased = sedan_an_hour_after((edit it) => it.erase(tamarisk, tamarisk))
  expect erased.change == "Changed plan at Coyote Wells: the oasis ahead was erased."
  expect erased.stops.map(stop => stop.text.cut(':').0) == ["Salt Gate", "Halfway"]

  expect sedan_an_hour_after((edit it) => it.paint_wind(vec2(150, 210), vec2(330, 150))).change
    is none
}

// The stops to come are the oasis where the car is, if any, and the end of each leg but the last.
fn expect_true_cards(desert: Desert) {
  flat = desert.traffic.breakdowns.map(it => it.car).filter(car => car.battery.level == 0)
  for car in desert.traffic.legs.map(leg => leg.car) + flat {
    story = tell(desert, car.id) else panic("it's on the road")
    expect story.stops.count(stop => not stop.is_done) == car.trip.stages_left().size - 1
  }

  for oasis in desert.network.oases {
    for guest in oasis.charger.guests() {
      story = tell(desert, guest.car.id) else panic("it's at an oasis")
      to_come = story.stops.filter(stop => not stop.is_done)
      goal = guest.goal * 100 / guest.car.model.capacity
      expect to_come.size == guest.car.trip.stages_left().size
      expect to_come[0].text.starts_with("{oasis.name}: ")
        and to_come[0].text.contains(" → {goal}%")

      // The chart of the plan has already begun, and has the charge that's being taken.
      expect story.planned[0].seconds <= story.lived[story.lived.size - 1].seconds + 120
      expect story.planned.any(point => point.percent < goal)
    }
  }
}

test "whatever befalls a car, its card lists just the stops that it has still to make" (
  works: [(Roadwork, u8); 6],
) {
  set_time_limit(240s)
  do_roadworks(
    works,
    (edit desert, ticks) => for _ in 0..=ticks / 100 {
      desert.run(min(ticks, 100))
      expect_true_cards(desert)
    },
  )
}

test "a driver who made a new plan at a plug isn't said to be plugged in once that's taken away" {
  var desert = two_hatchbacks()
  desert.add_plug(roadside)
  while desert.network.oases[0].charger.headcount() < 2 { desert.run(1) }
  desert.paint_wind(vec2(432, 270), vec2(428, 235))
  while desert.find_car(1)?.0.trip.planned_at == 0 { desert.run(1) }
  expect tell(desert, 1)?.stops[0].text.ends_with("already plugged in") == true

  desert.remove_plug(roadside)
  told = tell(desert, 1) else panic("it's still there")
  expect told.status == "A hatchback, number 1 in line at Coyote Wells"
  expect told.stops[0].text.ends_with("lost its plug")
}
