import shading { vec2 }
import ../fixtures/maps { one_road, roadside }
import ../fixtures/meddling { Act, Stroke, carry_out }
import ../fixtures/places { tamarisk }
import ../fixtures/roadworks { Roadwork, do_roadworks }
import ../fixtures/sedans { lone_sedan, sedan }
import ../land/towns { Town }
import ../rules/car { Model }
import ../rules/clock { ticks_per_hour }
import ./driver
import ./inspector { Event, Inspector }
import ./opening
import ./survey

fn wish(to: Town, patience: Int = 3600) -> Wish {
  Wish { from: :lucky_palms, to, model: :hatchback, percent: 72, patience }
}

test "each trip that isn't begun is regretted for the right reason" {
  var desert = Desert(one_road(), 0, 1)
  desert.crowds = 0
  desert.consider(wish(:juniper))
  desert.consider(wish(:lake_mirage))
  desert.add_plug(roadside)
  for _ in 0..4 { desert.consider(wish(:lake_mirage, patience: 0)) }

  // The four are now at the plug, and the sign says so.
  desert.run(ticks_per_hour * 4 / 3)
  desert.consider(wish(:lake_mirage, patience: 30 * 60))
  desert.consider(wish(:lake_mirage, patience: 180 * 60))
  expect desert.regrets.recent.map(it => it.reason) == [:no_road, :out_of_range, :long_lines]
  expect desert.traffic.set_out == 5
}

fn Desert.cars(self) -> List<Car> {
  @traffic.legs.map(leg => leg.car)
    + @network.oases.flat_map(it => it.charger.guests().map(guest => guest.car))
}

fn expect_every_car_once(desert: Desert) {
  ids = desert.cars().map(car => car.id)
  expect Set.of(ids).size == ids.size
  ended = desert.traffic.arrived + desert.traffic.turned_back + desert.traffic.stranded
  expect desert.traffic.set_out == ids.size + ended
}

test "left alone for three days, the desert stays busy and strands nobody" {
  var desert = opening.holiday_under_way(1)
  for _ in 0..72 {
    desert.run(ticks_per_hour)
    expect_every_car_once(desert)
    expect 40 < desert.cars().size < 400
    expect desert.traffic.legs.all(leg => leg.car.battery.level >= leg.car.model.reserve())
  }

  expect desert.traffic.stranded == 0 and desert.traffic.turned_back == 0
  expect desert.traffic.arrived > desert.regrets.total > 0
}

test "however the user meddles, no car is lost or doubled" (meddlings: [(Stroke, u8); 8]) {
  set_time_limit(120s)
  var desert = opening.holiday_under_way(2)
  for (stroke, ticks) in meddlings {
    stroke.make(edit desert)
    desert.run(Int(ticks))
    expect_every_car_once(desert)
  }
}

test "a driver will stand the posted wait up to the last second of their patience" {
  var desert = Desert(one_road(), 0, 1)
  desert.crowds = 0
  desert.add_plug(roadside)
  for _ in 0..4 { desert.consider(wish(:lake_mirage)) }
  desert.run(ticks_per_hour * 4 / 3)
  posted = desert.network.oases[0].charger.posted_wait()
  desert.consider(wish(:lake_mirage, patience: posted - 1))
  expect desert.traffic.set_out == 4
  desert.consider(wish(:lake_mirage, patience: posted))
  expect desert.traffic.set_out == 5
}

// A stroke at random mostly hits sand, so this one starts at an oasis, or at a place on a road.
fn Desert.meddle_where_it_matters(edit self, act: Act, edit rng: Rng) {
  spots: List<Vec2> = @network.roads.nodes.map(node => node.spot.at)
  ponds: List<Vec2> = @network.oases.map(it => it.site.center)
  from = rng.choice(if rng.chance(0.5) and not ponds.is_empty() { ponds } else { spots })
    else panic("the towns are always there")
  to = spots[rng.below(spots.size)]

  // The eraser only clicks, so that there's a desert left to watch.
  carry_out(act, edit self, from, if act == :erase { from } else { to })
}

// Returns what the inspector saw.
fn inspect_meddling(seed: Int, acts: [Act]) -> Set<Event> {
  var desert = Desert(opening.build(), 9 * ticks_per_hour, seed), rng = random.stream(seed, 1)
  var watcher = Inspector(desert)
  desert.crowds = 200
  watcher.watch(edit desert, 2 * ticks_per_hour)
  for act in acts {
    desert.meddle_where_it_matters(act, edit rng)
    watcher.watch(edit desert, if rng.chance(0.25) { 0 } else { rng.below(200) })
    expect_every_car_once(desert)
  }

  watcher.events
}

test "however the user meddles, the traffic keeps the three rules at every tick" (
  seed: u16,
  acts: [Act; 8],
) {
  set_time_limit(480s)
  expect inspect_meddling(seed, acts).has(:charged)
}

test "the rules hold through hours of meddling in which everything happens" {
  set_time_limit(120s)
  seen = inspect_meddling(1, List.filled_by(72, k => Act.all[k % Act.all.size]))
  expect Event.all.filter(event => not seen.has(event)) == []
}

test "the rules hold while plugs are taken from busy oases and put back" (
  changes: [(u8, Bool, u8); 12],
) {
  set_time_limit(480s)
  var desert = Desert(opening.build(), 9 * ticks_per_hour, 1)
  var watcher = Inspector(desert)
  desert.crowds = 200
  watcher.watch(edit desert, 4 * ticks_per_hour)
  busiest = desert.network.oases.sorted_by(it => -it.charger.line.size).map(it => it.site.center)
  desert.remove_plug(busiest[0])
  watcher.inspect(desert)
  for (which, is_added, ticks) in changes {
    pond = busiest[which % 3]
    (if is_added { desert.add_plug(pond) } else { desert.remove_plug(pond) }) catch _ {}
    watcher.watch(edit desert, ticks / 4)
  }

  expect watcher.events.has(:lost_plug)
  expect desert.traffic.stranded + desert.traffic.turned_back == 0
}

test "while a road is cut, mended and blown on, nobody gives up who has a way out" (
  works: [(Roadwork, u8); 8],
) {
  set_time_limit(240s)
  var watcher = Inspector(Desert(one_road(), 0, 1))
  do_roadworks(works, (edit desert, ticks) => watcher.watch(edit desert, ticks))
}

// Runs until the only car's trip is over, and returns the oases where it charged.
fn Desert.finish_trip(edit self) -> List<Text> {
  var stops = List<Text>()
  while @find_car(0) is some((_, status)) and status != :stranded {
    if status is :charging(node) and @network.oasis_at(node) is some(index) {
      if stops.last() != @network.oases[index].name { stops.push(@network.oases[index].name) }
    }

    @run(1)
  }

  stops
}

test "a car whose stop has lost its road drives to the new one, and pays for that" {
  var desert = lone_sedan()
  desert.run(2 * ticks_per_hour)
  desert.erase(vec2(288.7, 166.3), vec2(288.7, 166.3))
  desert.draw_highway([vec2(275, 173), vec2(287.5, 163), vec2(302, 160)])
  desert.add_plug(vec2(305, 172))
  while desert.traffic.legs[0].car.trip.planned_at == 0 { desert.run(1) }

  leg = copy desert.traffic.legs[0]
  expect leg.starting_level * 100 / leg.car.model.capacity == 16
  expect (leg.stretches[0].from.at - vec2(288.7, 166.3)).length() < 0.1
  expect leg.stretches[0].meters() > 3000

  cost = leg.stretches.sum(stretch => stretch.effort(desert.network.wind) * 205)
  expect leg.car.trip.plan.stages[0].ends_with(:sedan) == leg.starting_level - cost
  while not desert.traffic.legs.is_empty() { desert.run(1) }
  expect desert.find_car(0)?.0.battery.level == leg.starting_level - cost
  expect desert.finish_trip().first() == desert.network.oases.last()?.name
  expect desert.traffic.arrived == 1
}

fn Desert.oasis_named(self, name: Str) -> Size {
  @network.oases.find_where(it => it.name == name) else panic("there's no such oasis")
}

// Runs until the only car has a new plan, and returns that car.
fn Desert.await_new_plan(edit self) -> Car {
  loop {
    (car, _) = @find_car(0) else panic("it arrived without thinking again")
    if car.trip.planned_at > 0 { return car }
    @run(1)
  }
}

fn Desert.node_named(self, name: Str) -> NodeId { @network.oases[@oasis_named(name)].site.node }

test "a driver who meets a headwind thinks again at the next oasis, and charges sooner" {
  var desert = lone_sedan()
  desert.run(100)
  desert.paint_wind(vec2(330, 150), vec2(150, 210))
  car = desert.await_new_plan()
  first = car.trip.plan.stages[0]
  expect first.route.path[0] == desert.node_named("Coyote Wells") and not first.has_stop()
  expect car.battery.percent() == 71 and car.trip.trouble == :wind
  expect desert.finish_trip().first() == "Salt Gate" and desert.traffic.arrived == 1
}

test "a driver who meets a tailwind keeps to the plan" {
  var desert = lone_sedan()
  desert.run(100)
  desert.paint_wind(vec2(150, 210), vec2(330, 150))
  expect desert.finish_trip() == ["Tamarisk", "Halfway"] and desert.traffic.arrived == 1
}

test "a driver whose oasis is erased thinks again at the next one" {
  var desert = lone_sedan()
  desert.run(100)
  desert.erase(tamarisk, tamarisk)
  car = desert.await_new_plan()
  expect car.trip.plan.stages[0].route.path[0] == desert.node_named("Coyote Wells")
  expect car.trip.trouble == :oasis_erased
  expect desert.finish_trip() == ["Salt Gate", "Halfway"] and desert.traffic.arrived == 1
}

test "a driver whose oasis is erased and put back drives on to it" {
  var desert = lone_sedan()
  desert.run(100)
  pond = desert.network.oases[desert.oasis_named("Tamarisk")].site.center
  desert.erase(pond, pond)
  desert.add_plug(pond)
  desert.run(3 * ticks_per_hour)
  expect desert.find_car(0)?.0.trip.planned_at == 0
}

test "a headwind along the main road runs nobody flat who had an oasis still to pass" {
  set_time_limit(120s)
  var desert = Desert(opening.build(), 9 * ticks_per_hour, 1)
  var watcher = Inspector(desert)
  watcher.watch(edit desert, 6 * ticks_per_hour)
  desert.paint_wind(vec2(330, 150), vec2(150, 210))
  watcher.watch(edit desert, 4 * ticks_per_hour)
  expect watcher.events.has(:pulled_in_for_wind)
}

// Halfway posts 45 minutes and Tamarisk 35. The cars that make those waits are only props.
fn desert_with_two_lines() -> Desert {
  var desert = Desert(opening.build(), 0, 1)
  for (name, minutes) in [("Halfway", 45), ("Tamarisk", 35)] {
    edit charger = desert.network.charger(desert.oasis_named(name))
    while charger.posted_wait() < minutes * 60 { charger.arrive(sedan(10), 0) }
    expect charger.posted_wait() == minutes * 60
  }

  desert
}

fn crossing(model: Model, minutes: Int) -> Wish {
  Wish { from: :santa_brisa, to: :lucky_palms, model, percent: 100, patience: minutes * 60 }
}

// Where the latest car to leave will charge, and to what percent.
fn Desert.planned_stops(self) -> List<(NodeId, Int)> {
  car = @traffic.legs.last()?.car else panic("nobody has left")
  car.trip.plan.stages[1..].map(it => (it.route.path[0], it.leave_with * 100 / car.model.capacity))
}

test "a driver who can't bear the quickest plan takes a slower one with less waiting" {
  var desert = desert_with_two_lines()
  desert.consider(crossing(:camper, 40))
  expect desert.planned_stops()
    == [(desert.node_named("Salt Gate"), 45), (desert.node_named("Tamarisk"), 100)]
  slower = copy desert.traffic.legs[0].car.trip
  expect (slower.plan.seconds - 404 * 60).abs() < 60 and slower.plan.waiting() == 35 * 60
  expect slower.seconds_saved is some(saved) and saved >= 0

  desert.consider(crossing(:camper, 45))
  expect desert.planned_stops().map(stop => stop.0)
    == [desert.node_named("Salt Gate"), desert.node_named("Halfway")]
  expect (desert.traffic.legs[1].car.trip.plan.seconds - 397 * 60).abs() < 60

  desert.consider(crossing(:hatchback, 40))
  expect desert.traffic.set_out == 2 and desert.regrets.recent.map(it => it.reason) == [:long_lines]
}

test "a driver who thinks again on the road takes the quickest plan, whatever their patience" {
  var desert = desert_with_two_lines()
  desert.consider(crossing(:camper, 40))
  var car = copy desert.traffic.legs[0].car
  _ = driver.next_move(
    edit car,
    roads.node_of(:santa_brisa),
    edit desert.network,
    1,
    trouble: :wind,
  )
  expect car.trip.plan.waiting() == 45 * 60
}

test "a driver stays home for the lines just when every plan has more waiting than they'll stand" (
  seed: u32,
) {
  set_time_limit(240s)
  var rng = random.new(seed)
  built = survey.any_network(edit rng)
  for _ in 0..6 {
    [from, to] = rng.sample(Town.all, 2) else panic("there are two towns")
    (model, percent) = (Model.all[rng.below(3)], rng.between(70, 100))
    level = model.capacity * percent / 100
    least = survey.least_waiting(built, Request {
      model,
      level,
      from: roads.node_of(from),
      to: roads.node_of(to),
    })

    for patience in [least else 0, max((least else 0) - 1, 0)] {
      var desert = Desert(Network(), 0, 1)
      desert.network = built
      desert.consider(Wish { from, to, model, percent, patience })
      expect (desert.regrets.recent.first()?.reason == :long_lines)
        == (least is some(seconds) and seconds > patience)
      expect desert.traffic.set_out == Int(least == patience)
    }
  }
}
